// How overrides, the formula, ratings and dates decide the handicaps and targets that are printed.
import server/scenarios
import ./helpers {
  Row, course_json, output_of, override_json, round, table_of, three_rounds, with_tool, write_club,
  write_scores,
}

// Ann plays off 10.0 until the committee sets 22.0, and then she scores `later` three times. `more`
// has any other fields of the override.
fn write_injury(later: Int, more: Str) {
  write_club(formula: `{"recent":3,"picks":[{"results":3,"best":1}]}`, overrides: [
    override_json("Ann", "22.0", "2026-05-10", `,"until":"2026-05-20"` + more),
  ])
  write_scores(
    [1, 2, 3, 11, 12, 13].map(day => round(day, "Ann", if day < 10 { 82 } else { later }))
  )
}

test "an override leaves the low alone, unless it resets it" with scenarios {
  with_tool(() => {
    write_injury(96, each("", `,"resets_low":false`))
    expect table_of("list club scores --on 2026-05-21") == ["Ann 15.0 10.0 6 Flat any score"]

    write_injury(96, `,"resets_low":true`)
    expect table_of("list club scores --on 2026-05-09")
      == ["Ann 10.0 10.0 3 Flat set by the committee"]
    expect table_of("list club scores --on 2026-05-10")
      == ["Ann 22.0 22.0 3 Flat set by the committee"]
    expect table_of("list club scores --on 2026-05-21") == ["Ann 24.0 22.0 6 Flat any score"]
  })
}

test "the cap holds above a low that was reset, and a target allows for it" with scenarios {
  with_tool(() => {
    write_injury(102, `,"resets_low":true`)
    expect output_of("show club scores Ann --on 2026-05-21").starts_with("""
      Ann holds 27.0 on the morning of 2026-05-21.
      Revised on 2026-05-21: best 1 of 3 is 30.0, held by the hard cap above a low of 22.0.
      """)

    // On the override's last day, the old low would have kept her to 15.0 whatever she scored.
    expect table_of("list club scores --on 2026-05-20") == ["Ann 22.0 22.0 6 Flat 94 or better"]
  })
}

test "a club can wait before it caps a newcomer" with scenarios {
  with_tool(() => {
    (low_after, line) = each(
      (0, "Ann 20.5 16.0 6 Flat 98 or better"),
      (5, "Ann 21.5 18.0 6 Flat 98 or better"),
      (6, "Ann 22.0 22.0 6 Flat 98 or better"),
      (7, "Ann 22.0 none 6 Flat 98 or better"),
    )
    write_club(formula: "\{\"low_after\":{low_after}}")
    write_scores([1, 2, 3, 4, 5, 6].map(day => round(day, "Ann", if day == 1 { 90 } else { 100 })))
    expect table_of("list club scores --on 2026-05-04")[0].starts_with("Ann 16.0 ")
    expect table_of("list club scores --on 2026-05-05")[0].starts_with("Ann 17.0 ")
    expect table_of("list club scores --on 2026-05-06")[0].starts_with("Ann 18.0 ")
    expect table_of("list club scores --on 2026-05-07") == [line]
  })
}

test "a target is the same with the hole cap off" with scenarios {
  with_tool(() => {
    write_club(formula: `{"hole_cap":999}`)
    write_scores(three_rounds("Ann"))
    expect table_of("list club scores --on 2026-07-01") == ["Ann 18.0 18.0 3 Flat 91 or better"]
  })
}

test "a new rating scores a course's old cards again, unless it has a new name" with scenarios {
  with_tool(() => {
    write_scores(three_rounds("Ann"))
    write_club([course_json("Flat", "70.0")])
    expect table_of("list club scores --on 2026-07-01") == ["Ann 20.0 20.0 3 Flat 91 or better"]

    write_club([course_json("Flat", "72.0"), course_json("New Flat", "70.0")])
    expect table_of("list club scores --on 2026-07-01") == ["Ann 18.0 18.0 3 Flat 91 or better"]

    write_scores(three_rounds("Ann") + [round(4, "Ann", 92, "New Flat")])
    expect output_of("history club scores Ann --on 2026-07-01")
      .contains("2026-05-04  New Flat     18  18.0        92          22.0\n")
    expect table_of("list club scores --on 2026-07-01")[0].starts_with("Ann 19.0 ")
  })
}

test "a card from the report's own day changes neither the handicap nor the target" with scenarios {
  with_tool(() => {
    write_club()
    write_scores(three_rounds("Ann") + [Row { ..round(1, "Ann", 80), date: "2026-07-01" }])
    expect table_of("list club scores --on 2026-07-01") == ["Ann 18.0 18.0 3 Flat 91 or better"]
    expect output_of("list club scores --on 2026-07-01")
      .ends_with("\nNot counted yet: 1 card dated 2026-07-01 or later.\n")
  })
}
