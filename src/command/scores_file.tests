// Which rows of the scores file count, which are skipped, and which refuse it.
import server/scenarios { run_command, write_file }
import ./helpers {
  Row, card, csv_lines, cup_json, failed, output_of, override_json, round, table_of, three_rounds,
  with_tool, write_club, write_scores,
}

// Ann's third round is her best.
fn rounds_with_notes(notes: [Str]) -> List<Row> {
  scores = [92, 92, 85, 92]
  List.filled_by(4, at => round(at + 1, "Ann", scores[at], note: notes[at]))
}

// These are lines 2 to 6 of the file.
fn rows_with_two_80s() -> List<Row> {
  three_rounds("Ann") + [round(4, "Ann", 80), round(4, "Bo", 80)]
}

test "a ditto mark or a line break in a note refuses the file" with scenarios {
  with_tool(() => {
    write_club()
    (second, third) = each((`"`, `"`), ("\"wet\nand windy\"", ""), (`"`, `"wet"`), (`"`, ""))
    write_scores(rounds_with_notes(["medal", second, third, ""]))
    expect run_command("list club scores --on 2026-06-01")
      == failed(1, "scores: a quote is left open, but a cell can't span lines, on line 3")
  })
}

test "a note can have a quote or a comma, if it's quoted" with scenarios {
  with_tool(() => {
    write_club()
    write_scores(rounds_with_notes(["medal", `""""`, `""""`, `"wet, windy"`]))
    expect table_of("list club scores --on 2026-06-01") == ["Ann 12.0 11.0 4 Flat 84 or better"]
  })
}

test "a spreadsheet's empty rows are skipped, but still count as lines" with scenarios {
  with_tool(() => {
    write_club()
    last_course = each("Flat", "Links")
    var lines =
      csv_lines([round(1, "Ann", 92), round(2, "Ann", 92), round(3, "Ann", 92, last_course)])
    lines.insert(2, ",,,")
    lines.insert(4, " , ")
    write_file("scores", lines.join("\n") + "\n")
    if last_course == "Flat" {
      expect table_of("list club scores --on 2026-06-01") == ["Ann 18.0 18.0 3 Flat 91 or better"]
    } else {
      expect run_command("list club scores")
        == failed(1, `scores: there's no course called "Links", on line 6`)
    }
  })
}

test "a row with only a name isn't empty" with scenarios {
  with_tool(() => {
    write_club()
    write_scores([round(1, "Ann", 92), Row { date: "", player: "Ann", course: "", scores: "" }])
    expect run_command("list club scores")
      == failed(1, "scores: date: must be a date, such as 2026-01-02, on line 3")
  })
}

test "a card with no hole played refuses the file" with scenarios {
  with_tool(() => {
    write_club()
    write_scores(three_rounds("Ann") + [card(4, "Ann", "- ".repeat(18))])
    expect run_command("list club scores --on 2026-07-01")
      == failed(1, "scores: no hole on the card was played, on line 5")
  })
}

test "a row that's pasted twice refuses the file, whatever the command" with scenarios {
  with_tool(() => {
    write_club(overrides: [override_json("Bo", "10.0")], competitions: [cup_json("stableford")])
    rows = rows_with_two_80s()
    write_scores(rows)
    expect table_of("list club scores --on 2026-07-01")[0].starts_with("Ann 5.0 5.0 4 ")

    write_scores(rows + [rows[3]])
    expect run_command(
      each(
        "list club scores",
        "show club scores Ann",
        "history club scores Ann",
        "results club scores Cup",
      )
    ) == failed(1, "scores: the row on line 7 is an exact copy of the one on line 5")
  })
}

test "an entry that's pasted twice is refused as a copy, however many rounds" with scenarios {
  with_tool(() => {
    write_club(competitions: [cup_json(dates: each(`"2026-05-09","2026-05-09"`, `"2026-05-09"`))])
    write_scores(["Ann", "Bo", "Ann"].map(player => round(9, player, 80, competition: "Cup")))
    expect run_command("results club scores Cup")
      == failed(1, "scores: the row on line 4 is an exact copy of the one on line 2")
  })
}

test "rows that differ in a tee time, in their holes or in a name's case are two rounds"
    with scenarios {
  with_tool(() => {
    write_club()
    first = round(4, "Ann", 80)
    pair = each(
      [Row { ..first, note: "08:00" }, Row { ..first, note: "14:00" }],
      [first, card(4, "Ann", "{"4 ".repeat(10)}5 5 5 5 5 5 5 5")],
      [first, round(4, "ann", 80)],
    )

    // Nor are two empty rows copies of each other.
    lines = csv_lines(three_rounds("Ann") + [pair[0], Row { ..pair[0], player: "Bo" }, pair[1]])
    write_file("scores", lines.join("\n") + "\n,,,\n,,,\n")
    expect table_of("list club scores --on 2026-07-01")[0].starts_with("Ann 4.0 4.0 5 ")
  })
}

test "a bad entry refuses the file, unless the club has no competitions" with scenarios {
  with_tool(() => {
    (row, message) = each(
      (round(9, "Ed", 80, competition: "Vase"), `there's no competition called "Vase"`),
      (round(10, "Ed", 80, competition: "Cup"), `"Cup" has no round on 2026-05-10`),
      (round(9, "Ed", 80, "Hill", competition: "Cup"), `"Cup" isn't played on "Hill"`),
      (
        round(9, "Ann", 80, competition: "Cup"),
        `Ann has more cards on 2026-05-09 than "Cup" has rounds`,
      ),
    )
    write_club(competitions: [cup_json()])
    write_scores(
      ["Ann", "Bo", "Cy", "Di"].map(player => round(9, player, 85, competition: "Cup")) + [row]
    )
    expect run_command(each("list club scores", "results club scores Cup"))
      == failed(1, "scores: {message}, on line 6")

    write_club()
    expect run_command("list club scores").exit_code == 0
  })
}

test "a competition cell with nothing visible in it is ordinary play" with scenarios {
  with_tool(() => {
    write_club(competitions: [cup_json()])
    write_scores(three_rounds("Ann").map(row => Row { ..row, competition: "\u{200b} \u{feff}" }))
    expect table_of("list club scores --on 2026-07-01") == ["Ann 18.0 18.0 3 Flat 91 or better"]
  })
}

test "a misspelled competition heading is an extra column, so no cards are entered" with scenarios {
  with_tool(() => {
    write_club(competitions: [cup_json()])
    var lines = csv_lines([round(9, "Ann", 92, competition: "Cup")])
    lines[0] = "date,player,course,scores,competitions"
    write_file("scores", lines.join("\n") + "\n")
    expect output_of("results club scores Cup").ends_with("No cards have been entered.\n")
    expect table_of("list club scores --on 2026-07-01") == ["Ann none none 1 Flat no handicap yet"]
  })
}
