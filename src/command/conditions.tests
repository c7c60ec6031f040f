// What an entry for the day's conditions changes, and what it doesn't.
import server/scenarios
import ./helpers {
  card, conditions_json, cup_json, output_of, override_json, round, table_of, three_rounds,
  with_tool, write_club, write_scores,
}

// These are the club's `conditions` if Flat played three strokes harder on May 9.
const gale: List<Text>? = [conditions_json(9, "Flat", 3)]

test "every card from a course and day gets its adjustment, and no other" with scenarios {
  with_tool(() => {
    (adjustment, cells) = each((2, "+2          11.0"), (-1, "-1          14.0"))
    write_club(conditions: [conditions_json(9, " flat", adjustment)])
    write_scores([
      round(9, "Ann", 85),
      round(9, "Ann", 85, note: "second round and not a copy"),
      round(9, "Ann", 85, "Hill"),
      round(10, "Ann", 85),
    ])
    expected: List<Text> = [
      "Round  Date        Course  Holes  Held  Adjusted  Conditions  Differential",
      "    1  2026-05-09  Flat       18  none        85          {cells}",
      "    2  2026-05-09  Flat       18  none        85          {cells}",
      "    3  2026-05-09  Hill       18  none        85                       9.1",
      "    4  2026-05-10  Flat       18   7.1        85                      13.0",
    ]
    expect output_of("history club scores Ann --on 2026-05-20")
      .contains("\n{expected.join("\n")}\n\n")

    shown = output_of("show club scores Ann --on 2026-05-20")
    for line in expected { expect shown.contains("\n{line}  ") }
  })
}

test "a differential with an adjustment is rounded once" with scenarios {
  with_tool(() => {
    write_club(conditions: [conditions_json(9, "Hill", 1)])
    write_scores([round(9, "Ann", 85, "Hill")])
    expect output_of("history club scores Ann --on 2026-05-20")
      .ends_with(" 85          +1           8.3\n")
  })
}

test "each of a set of joined rounds has its own adjustment" with scenarios {
  with_tool(() => {
    write_club(conditions: [conditions_json(9, "Nine", 1), conditions_json(10, "Flat", 3)])
    write_scores([
      card(9, "Ann", "5 ".repeat(9), "Nine"),
      card(10, "Ann", "{"5 ".repeat(14)}- - - -"),
    ])
    expect output_of("show club scores Ann --on 2026-05-20").ends_with("""
      Round  Date        Course  Holes  Held  Adjusted  Conditions  Differential  Result  Cuts  Counts as
          1  2026-05-09  Nine        9  none        45          +1           8.5  joined
          2  2026-05-10  Flat       14  none        70          +3          11.7    15.8

      """)
  })
}

test "an adjustment can earn a cut, but doesn't change that morning's handicap" with scenarios {
  with_tool(() => {
    (conditions, figures, revision) = each(
      (none, "86          14.0", "13.0  4               best 1 of 4 less 1.0 is 13.0"),
      (
        gale,
        "86          +3          11.0",
        " 9.0  4               best 1 of 4 less 1.0 is 9.0; round 4 earned a cut of 1.0",
      ),
    )
    write_club(conditions: conditions)
    write_scores(three_rounds("Ann") + [round(9, "Ann", 86)])
    out = output_of("history club scores Ann --on 2026-05-20")
    expect out.contains("2026-05-09  Flat       18  18.0        {figures}\n")
    expect out.ends_with("2026-05-10      {revision}\n")
  })
}

test "an adjustment doesn't change an adjusted score" with scenarios {
  with_tool(() => {
    (conditions, rest) = each((none, "21.0"), (gale, "+3          18.0"))
    write_club(overrides: [override_json("Di", "20.0")], conditions: conditions)
    write_scores([card(9, "Di", "12{" 5".repeat(17)}")])
    expect output_of("history club scores Di --on 2026-05-20")
      .contains(" 20.0        93          {rest}\n")
  })
}

test "an adjustment changes a competition's later rounds, but not that day's" with scenarios {
  with_tool(() => {
    (conditions, new_handicap, second_round) =
      each((gale, "9.0", "9.0 9 86 +5 +2 10.0"), (none, "13.0", "13.0 12 86 +2 -1 14.0"))
    write_club(competitions: [cup_json(dates: `"2026-05-09","2026-05-10"`)], conditions: conditions)
    rows = three_rounds("Ann") + [round(9, "Ann", 86, competition: "Cup")]
    write_scores(rows)
    expect table_of("results club scores Cup") == ["1 Ann 18.0 17 86 -3 -3 {new_handicap}"]

    write_scores(rows + [round(10, "Ann", 86, competition: "Cup")])
    expect table_of("results club scores Cup") == ["1 Ann 18.0 17 86 -3 {second_round}"]
  })
}

test "conditions that adjust no card change no report" with scenarios {
  with_tool(() => {
    command = each("list club scores", "show club scores Ann", "history club scores Ann")
    write_club()
    write_scores(three_rounds("Ann") + [round(9, "Ann", 86)])
    without = output_of("{command} --on 2026-05-20")
    expect not without.contains("Conditions")

    entries: List<List<Text>> = [
      [],
      [conditions_json(9, "Flat", 0)],
      [conditions_json(9, "Hill", 3), conditions_json(8, "Flat", 3)],
    ]
    write_club(conditions: entries[each(0..3)])
    expect output_of("{command} --on 2026-05-20") == without
  })
}

test "the target that's printed for a day with an entry is true of a real card" with scenarios {
  with_tool(() => {
    (adjustment, needed) = each((3, 94), (-1, 90))
    write_club(conditions: [conditions_json(9, "Flat", adjustment)])
    write_scores(three_rounds("Ann"))
    expect table_of("list club scores --on 2026-05-08") == ["Ann 18.0 18.0 3 Flat 91 or better"]
    expect table_of("list club scores --on 2026-05-09")
      == ["Ann 18.0 18.0 3 Flat {needed} or better"]
    expect output_of("show club scores Ann --on 2026-05-09")
      .contains("Flat     72                18  {needed} or better\n")

    (score, held) = each((needed, "18.0"), (needed + 1, "19.0"))
    write_scores(three_rounds("Ann") + [round(9, "Ann", score)])
    expect table_of("list club scores --on 2026-05-10")[0].starts_with("Ann {held} ")
  })
}
