// Which settings, courses, competitions and conditions the club's file may have.
import server/scenarios { run_command }
import ./helpers {
  conditions_json, course_json, cup_json, failed, table_of, three_rounds, with_tool, write_club,
  write_scores,
}

// Ann only plays Flat, so a club with a rating for Nine has the usual Flat too.
fn courses_with(name: Str, rating: Str, holes: Size) -> List<Text> {
  rated = course_json(name, rating, holes)
  if name == "Flat" { [rated] } else { [course_json("Flat", "72.0"), rated] }
}

test "a low_after that's out of range exits with 1" with scenarios {
  with_tool(() => {
    (low_after, message) = each(
      (21, `"formula": low_after can't be more than recent`),
      (-1, `"formula.low_after": must be at least 0`),
    )
    write_club(formula: "\{\"low_after\":{low_after}}")
    expect run_command("list club scores") == failed(1, "club: {message}")
  })
}

test "a rating that's more than a stroke a hole from par refuses the club" with scenarios {
  with_tool(() => {
    (name, holes, ratings) =
      each(("Nine", 9, ["72.0", "45.1", "26.9"]), ("Flat", 18, ["36.0", "53.9", "90.1"]))
    rating = ratings[each(0..3)]
    write_club(courses_with(name, rating, holes))
    write_scores(three_rounds("Ann"))
    expect run_command("list club scores --on 2026-07-01") == failed(
      1,
      "club: \"{name}\" has a rating of {rating} and a par of {4 * holes}, which are more than a "
        + "stroke a hole apart: a rating is for just the holes listed",
    )
  })
}

test "a rating can be just a stroke a hole from par" with scenarios {
  with_tool(() => {
    (name, holes, rating, held) = each(
      ("Nine", 9, "27.0", "18.0"),
      ("Nine", 9, "45.0", "18.0"),
      ("Flat", 18, "54.0", "36.0"),
      ("Flat", 18, "90.0", "0.0"),
    )
    write_club(courses_with(name, rating, holes))
    write_scores(three_rounds("Ann"))
    expect table_of("list club scores --on 2026-07-01")[0].starts_with("Ann {held} ")
  })
}

test "a bad competition in the club exits with 1" with scenarios {
  with_tool(() => {
    (competitions, message) = each(
      ("{cup_json()},{cup_json(name: "cup")}", "two competitions are called"),
      (cup_json(dates: `"2026-05-10","2026-05-09"`), "dates have to be in order"),
      (cup_json(courses: `"Flat","Nine"`), "the same number of holes"),
      (cup_json(more: `,"allowance":101`), "must be 0 to 100"),
      (cup_json(more: `,"divisions":[12.4,12.4]`), "above the one before"),
      (cup_json("match"), "format"),
    )
    write_club(competitions: [competitions])
    write_scores([])
    run = run_command(each("list club scores", "results club scores Cup"))
    expect run.exit_code == 1 and run.stderr.starts_with("handicap: club: ")
    expect run.stderr.contains(message)
  })
}

test "a bad entry in the conditions exits with 1" with scenarios {
  with_tool(() => {
    good = conditions_json(9, "Flat", 1)
    (entries, message) = each(
      (conditions_json(9, "Flat", 4), `"conditions[0].adjustment": must be -1 to 3`),
      (conditions_json(9, "Flat", -2), `"conditions[0].adjustment": must be -1 to 3`),
      (good.replace(":1}", ":1.5}"), `"conditions[0].adjustment": must be a whole number`),
      (conditions_json(9, "Moor", 1), `there's no course called "Moor"`),
      (good.replace(`"date":"2026-05-09",`, ""), `"conditions[0].date": is needed`),
      (
        "{good},{conditions_json(9, "flat", 1)}",
        `"Flat" has two entries for its conditions on 2026-05-09`,
      ),
    )
    write_club(conditions: [entries])
    write_scores(three_rounds("Ann"))
    expect run_command("list club scores") == failed(1, "club: {message}")
  })
}
