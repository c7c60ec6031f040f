// What `results` prints.
import time
import server/scenarios { run_command, write_file }
import ./helpers {
  Row, card, cup_json, example_cup_club, example_cup_scores, failed, output_of, override_json,
  round, table_of, three_rounds, with_tool, write_club, write_scores,
}

// Gives each of these players their handicap all year.
fn holding(holders: [(Str, Str)]) -> List<Text> {
  holders.map(((name, handicap)) => override_json(name, handicap))
}

const four_holders: List<Text> =
  holding([("Ann", "10.0"), ("Bo", "11.4"), ("Cy", "-2.0"), ("Di", "20.0")])

fn four_entries(dis_first_hole: Str) -> List<Row> {
  [
    round(9, "Ann", 85, competition: "Cup"),
    round(9, "Bo", 87, competition: "Cup"),
    round(9, "Cy", 75, competition: "Cup"),
    card(9, "Di", "{dis_first_hole}{" 5".repeat(17)}", competition: "Cup"),
  ]
}

test "results prints the example's sheet, whatever the time or the time zone" with scenarios {
  expected = """
    May Medal: medal on 2026-05-09
    Allowance: 95%. Rounds so far: 1 of 1.

          Place  Player  Division  Place in it  Held  Strokes  Gross   Net  Total  Countback  New handicap
              1  Bo             2            1  17.8       18     91    +1     +1  last 9             17.8
              2  Ann            1            1   9.2        9     82    +1     +1                      8.4
              3  Cy             2            2  30.0       29    105    +4     +4                     30.0
    no handicap  Di          none         none  none     none     96  none   none                     none
      no return  Ed             1         none   6.1        6   none  none   none                      6.1
    """
  with_tool(() => {
    write_file("club", example_cup_club)
    write_file("scores", example_cup_scores)
    expect output_of("{each("", "TZ=Nowhere/Known")} results club scores 'may  medal'")
      == "{expected}\n"
  })
}

test "a medal counts every stroke, though the handicap doesn't" with scenarios {
  with_tool(() => {
    write_club(overrides: four_holders, competitions: [cup_json()])
    write_scores(four_entries("12"))
    first_three: List<Text> = [
      "1 Ann 10.0 10 85 +3 +3 10.0",
      "2 Bo 11.4 11 87 +4 +4 11.4",
      "3 Cy -2.0 -2 75 +5 +5 -2.0",
    ]
    expect table_of("results club scores Cup") == first_three + ["4 Di 20.0 19 97 +6 +6 20.0"]
    expect output_of("history club scores Di --on 2026-05-10")
      .contains("2026-05-09  Flat       18  20.0        93 ")

    write_scores(four_entries(each("x", "-")))
    expect table_of("results club scores Cup")
      == first_three + ["no return Di 20.0 19 none none none 20.0"]
  })
}

test "a Stableford can be won with a disastrous hole, or an x for one that was picked up"
    with scenarios {
  with_tool(() => {
    (first_hole, gross) = each(("12", "97"), ("x", "none"))
    write_club(overrides: four_holders, competitions: [cup_json("stableford")])
    write_scores(four_entries(first_hole))
    expect table_of("results club scores Cup") == [
      "1 Di 20.0 19 {gross} 34 34 20.0",
      "2 Ann 10.0 10 85 33 33 10.0",
      "3 Bo 11.4 11 87 32 32 11.4",
      "4 Cy -2.0 -2 75 31 31 -2.0",
    ]
    expect output_of("results club scores Cup").contains("Cup: Stableford on 2026-05-09\n")
  })
}

test "an x in a Stableford is placed and earns its cut, and a - is no return" with scenarios {
  with_tool(() => {
    write_club(overrides: [override_json("Bo", "10.0")], competitions: [cup_json("stableford")])
    last_hole = each("x", "-")
    scores = "{"5 ".repeat(6)}{"4 ".repeat(11)}{last_hole}"
    write_scores(
      three_rounds("Ann")
        + [round(9, "Bo", 82, competition: "Cup")]
        + ["Ann", "Di"].map(name => card(9, name, scores, competition: "Cup"))
    )
    placed: List<Text> = if last_hole == "x" {
      ["1 Ann 18.0 17 none 45 45 7.0", "2 Bo 10.0 10 82 36 36 10.0"]
    } else {
      ["1 Bo 10.0 10 82 36 36 10.0", "no return Ann 18.0 17 none none none 18.0"]
    }

    expect table_of("results club scores Cup")
      == placed + ["no handicap Di none none none none none none"]
  })
}

test "a - in one round of a Stableford is no return, though the other round scores" with scenarios {
  with_tool(() => {
    cup = cup_json("stableford", dates: `"2026-05-09","2026-05-10"`)
    write_club(overrides: [override_json("Bo", "10.0")], competitions: [cup])
    write_scores(
      three_rounds("Ann") + [
        round(9, "Ann", 92, competition: "Cup"),
        round(10, "Ann", 92, competition: "Cup"),
        card(9, "Bo", "{"5 ".repeat(10)}{"4 ".repeat(7)}-", competition: "Cup"),
        round(10, "Bo", 82, competition: "Cup"),
      ]
    )
    expect table_of("results club scores Cup") == [
      "1 Ann 18.0 17 92 33 19.0 18 92 34 67 20.0",
      "no return Bo 10.0 10 none none 10.0 10 82 36 none 10.0",
    ]
  })
}

test "ties go to a countback, whichever card came first" with scenarios {
  with_tool(() => {
    (format, score) = each(("medal", "+1"), ("stableford", "35"))
    dropped = [("Ann", 1), ("Bo", 2), ("Cy", 10), ("Di", 13), ("Ed", 16), ("Flo", 18)]
    holders = dropped.map(((name, _)) => (name, "0.0")) + [("Gus", "10.0")]
    write_club(overrides: holding(holders), competitions: [cup_json(format)])
    var rows = dropped.map(((name, hole)) => {
      card(9, name, "{"4 ".repeat(hole - 1)}5{" 4".repeat(18 - hole)}", competition: "Cup")
    })

    rows.push(round(9, "Gus", 83, competition: "Cup"))
    write_scores(each(rows, rows.reversed()))
    expect table_of("results club scores Cup") == [
      "1 Ann 0.0 0 73 {score} {score} last 9 0.0",
      "1 Bo 0.0 0 73 {score} {score} last 9 0.0",
      "3 Cy 0.0 0 73 {score} {score} last 6 0.0",
      "3 Gus 10.0 10 83 {score} {score} last 6 10.0",
      "5 Di 0.0 0 73 {score} {score} last 3 0.0",
      "6 Ed 0.0 0 73 {score} {score} last 1 0.0",
      "7 Flo 0.0 0 73 {score} {score} 0.0",
    ]
  })
}

test "a sheet covers the rounds so far, each by its own morning's handicap" with scenarios {
  after_two = """
    Cup: medal on 2026-05-09, 2026-05-09, 2026-05-10
    Allowance: 100%. Rounds so far: 2 of 3.

          Place  Player  Held 1  Strokes 1  Gross 1  Net 1  Held 2  Strokes 2  Gross 2  Net 2  Total  Countback   New handicap
              1  Bo        10.0         10       77     -5    10.0         10       79     -3     -8  last round          10.0
              2  Ann       18.0         18       82     -8    18.0         18       90      0     -8                       9.0
    no handicap  Cy        none       none       80   none    none       none       80   none   none                      none
    """
  with_tool(() => {
    dates = `"2026-05-09","2026-05-09","2026-05-10"`
    cup = cup_json(dates: dates, more: `,"allowance":100`)
    write_club(overrides: [override_json("Bo", "10.0")], competitions: [cup])
    entered = [("Ann", 82), ("Ann", 90), ("Bo", 77), ("Bo", 79), ("Cy", 80)]
    rows = three_rounds("Ann")
      + entered.map(((name, score)) => round(9, name, score, competition: "Cup"))
      + [round(9, "Cy", 80, competition: "Cup", note: "second round and not a copy")]
    write_scores(rows)
    expect output_of("results club scores Cup") == "{after_two}\n"

    write_scores(rows + [round(10, "Ann", 88, competition: "Cup")])
    expect output_of("results club scores Cup").contains("Rounds so far: 3 of 3.")
    expect table_of("results club scores Cup") == [
      "1 Ann 18.0 18 82 -8 18.0 18 90 0 9.0 9 88 +7 -1 11.5",
      "no return Bo 10.0 10 77 -5 10.0 10 79 -3 - - - - none 10.0",
      "no handicap Cy none none 80 none none none 80 none - - - - none none",
    ]
  })
}

test "two tees share a sheet, and divisions go by the handicap before the limit" with scenarios {
  with_tool(() => {
    write_club(
      overrides: holding([("Ann", "12.4"), ("Bo", "12.5"), ("Cy", "36.0"), ("Di", "20.0")]),
      competitions: [
        cup_json(courses: `"Flat","Hill"`, more: `,"limit":28.0,"divisions":[12.4,30.0]`),
      ],
    )
    write_scores([
      round(9, "Ann", 85, competition: "Cup"),
      round(9, "Bo", 88, "Hill", competition: "Cup"),
      round(9, "Cy", 101, competition: "Cup"),
      round(9, "Di", 94, competition: "Cup"),
    ])
    expect table_of("results club scores Cup") == [
      "1 Bo 2 1 12.5 15 88 0 0 12.5",
      "2 Ann 1 1 12.4 12 85 +1 +1 12.4",
      "3 Cy 3 1 36.0 27 101 +2 +2 36.0",
      "4 Di 2 2 20.0 19 94 +3 +3 20.0",
    ]
  })
}

test "a sheet has only entered cards, and entering one changes no other report" with scenarios {
  with_tool(() => {
    cup = cup_json("stableford", courses: `"Nine"`)
    write_club(overrides: [override_json("Ann", "20.0")], competitions: [cup])
    (on_flat, on_nine) = (round(9, "Ann", 80), card(9, "Ann", "5 5 5 5 5 5 5 5 5", "Nine"))
    write_scores([on_flat, Row { ..on_nine, competition: " cup" }])
    expect table_of("results club scores Cup") == ["1 Ann 20.0 10 45 19 19 20.0"]
    expect output_of("show club scores Ann --on 2026-05-10")
      .lines()
      .any(line => line.contains("Nine") and line.ends_with("waiting"))

    command = each("list club scores", "show club scores Ann", "history club scores Ann")
    with_column = output_of("{command} --on 2026-05-10")
    write_scores([on_flat, on_nine])
    expect output_of("{command} --on 2026-05-10") == with_column
  })
}

test "a card that's handed in late, but dated before a competition, can change its sheet"
    with scenarios {
  with_tool(() => {
    write_club(overrides: [override_json("Bo", "10.0")], competitions: [cup_json()])
    rows = three_rounds("Ann")
      + [round(9, "Ann", 88, competition: "Cup"), round(9, "Bo", 82, competition: "Cup")]
    write_scores(rows)
    expect table_of("results club scores Cup")
      == ["1 Ann 18.0 17 88 -1 -1 15.0", "2 Bo 10.0 10 82 0 0 10.0"]

    write_scores(rows + [round(4, "Ann", 85)])
    expect table_of("results club scores Cup")
      == ["1 Bo 10.0 10 82 0 0 10.0", "2 Ann 12.0 11 88 +5 +5 13.0"]
  })
}

test "results says if there are no cards, and refuses an unknown name or --on" with scenarios {
  with_tool(() => {
    write_club(competitions: [cup_json()])
    write_file("scores", "date,player,course,scores{each("", ",competition")}\n")
    expect output_of("results club scores Cup") == """
      Cup: medal on 2026-05-09
      Allowance: 95%. Rounds so far: 0 of 1.

      No cards have been entered.

      """
    expect run_command("results club scores Vase")
      == failed(1, `there's no competition called "Vase"`)
    expect run_command(
      each("results club scores Cup --on 2026-05-10", "--on 2026-05-10 results club scores Cup")
    ) == failed(2, "results counts every card that's entered, so it doesn't take --on (see --help)")
  })
}

test "a sheet includes today's cards" with scenarios {
  with_tool(() => {
    day: Text = "{time.date(Clock.now())}"
    write_club(competitions: [cup_json(dates: "\"{day}\"")])
    write_scores([Row { ..round(9, "Ann", 80, competition: "Cup"), date: day }])
    expect table_of("results club scores Cup") == ["no handicap Ann none none 80 none none none"]
  })
}
