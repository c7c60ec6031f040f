// These tests run the real main on a simulated machine.
import tasks
import server/scenarios { CommandResult, run_command, start_command, write_file }

const club_json: [u8] = embed "../example/club.json"
const scores_csv: [u8] = embed "../example/scores.csv"
const cup_club_json: [u8] = embed "../example/cup-club.json"
const cup_scores_csv: [u8] = embed "../example/cup-scores.csv"

fn with_tool(scene: fn()) {
  scenarios.run(main, autostart: false, files: [("club", club_json), ("scores", scores_csv)], scene)
}

fn printed(lines: Str) -> CommandResult { CommandResult { stdout: "{lines}\n" } }

fn failed(exit_code: u8, message: Str) -> CommandResult {
  CommandResult { exit_code, stderr: "handicap: {message}\n" }
}

test "with no date, it's today where the user is" with scenarios {
  with_tool(() => {
    (setting, offset) = each(("TZ=EAST-14", 14h), ("TZ=WEST12", -12h))
    heading = "Handicaps on the morning of {time.date(Clock.now() + offset)}\n"
    expect run_command("{setting} list club scores").stdout.starts_with(heading)
  })
}

test "a mistake in a file exits with 1, and one that can't be read with 2" with scenarios {
  with_tool(() => {
    write_file("bad", "date,player,course,scores\n2026-01-01,Ann,Links,4\n")
    expect run_command("list club bad")
      == failed(1, `bad: there's no course called "Links", on line 2`)
    write_file("bad", "\{}")
    expect run_command("list bad scores") == failed(1, `bad: "courses": is needed`)
    expect run_command("list club x") == failed(2, `"x": no such file or folder`)
    expect run_command("list club scores --on soon").exit_code == 2
  })
}

// Changes one byte of a valid file, or truncates the file there.
fn damaged(valid: [u8], position: u16, new_byte: u8?) -> Text {
  var bytes = copy valid
  index = Int(position) % bytes.size
  if new_byte is some(byte) { bytes[index] = byte } else { bytes.truncate(index) }
  bytes.utf8_lossy()
}

fn every_report(club_text: Str, scores_text: Str) -> Text {
  loaded = reading.with_cards(reading.read_club(club_text), scores_text) catch e {
    return e.message
  }

  morning = Date { year: 9999, month: 12, day: 31 }
  var out = reports.list(loaded, morning)
  for name in loaded.player_names() {
    out.add(reports.show(loaded, name, morning) + reports.full_history(loaded, name, morning))
  }

  for competition in loaded.competition_list() {
    out.add(results.report(loaded.results(competition.name)))
  }

  out
}

test "damaged input never panics or hangs" (position: u16, new_byte: u8?) {
  _ = tasks.isolated(limits: tasks.Limits { cpu: :total(5s), memory: 1 << 28 }, () => {
    [(club_json, scores_csv), (cup_club_json, cup_scores_csv)].sum(((club_text, scores_text)) => {
      every_report(damaged(club_text, position, new_byte), scores_text.utf8_lossy()).size
        + every_report(club_text.utf8_lossy(), damaged(scores_text, position, new_byte)).size
    })
  })
}

test "a reader that goes away ends the tool with 141" with scenarios {
  with_tool(() => {
    process = start_command("list club scores")
    process.close_output()
    expect process.wait_for_exit(1m) == 141
  })
}

// Makes the row for a round at Flat in May 2026, with its strokes spread evenly.
fn may_row(day: Int, player: Str, score: Int) -> Text {
  strokes = List.filled_by(18, hole => "{(score + 17 - hole) / 18}").join(" ")
  "2026-05-{day.zero_pad(2)},{player},Flat,{strokes}"
}

fn write_scores(rows: [Text], header: Str = "date,player,course,scores") {
  write_file("scores", "{header}\n{rows.join("\n")}\n")
}

fn three_rounds(player: Str) -> List<Text> { List.filled_by(3, at => may_row(at + 1, player, 92)) }

test "results prints the sheet in README.md, whatever the time or the time zone" with scenarios {
  expected = """
    May Medal: medal on 2026-05-09
    Allowance: 95%. Rounds so far: 1 of 1.

          Place  Player  Division  Place in it  Held  Strokes  Gross   Net  Total  Countback  New handicap
              1  Bo             2            1  17.8       18     91    +1     +1  last 9             17.8
              2  Ann            1            1   9.2        9     82    +1     +1                      8.4
              3  Cy             2            2  30.0       29    105    +4     +4                     30.0
    no handicap  Di          none         none  none     none     96  none   none                     none
      no return  Ed             1         none   6.1        6   none  none   none                      6.1
    """
  with_tool(() => {
    write_file("club", cup_club_json)
    write_file("scores", cup_scores_csv)
    expect run_command("{each("", "TZ=Nowhere/Known")} results club scores 'may  medal'")
      == printed(expected)
  })
}

// Makes the JSON for a course whose holes are par 4 after the first, with stroke indexes in order.
fn course_json(name: Str, rating: Str, slope: Int, first_par: Int, holes: Size) -> Text {
  pars = List.filled_by(holes, hole => if hole == 0 { first_par } else { 4 })
  "\{\"name\":\"{name}\",\"rating\":{rating},\"slope\":{slope},\"pars\":{pars},"
    + "\"stroke_indexes\":{List.filled_by(holes, hole => hole + 1)}}"
}

fn cup_json(
  format: Str = "medal",
  dates: Str = `"2026-05-09"`,
  courses: Str = `"Flat"`,
  more: Str = "",
) -> Text {
  "\{\"name\":\"Cup\",\"format\":\"{format}\",\"dates\":[{dates}],\"courses\":[{courses}]{more}}"
}

// Writes a club with Flat, Hill and Nine, where each of `holders` has that handicap all year.
fn write_cup_club(competitions: Str?, holders: [(Str, Str)], more: Str = "") {
  courses = [
    course_json("Flat", "72.0", 113, 4, 18),
    course_json("Hill", "74.5", 130, 5, 18),
    course_json("Nine", "36.0", 113, 4, 9),
  ]
  overrides = holders.map(((name, handicap)) => {
    "\{\"player\":\"{name}\",\"from\":\"2026-01-01\",\"handicap\":{handicap}}"
  })

  listed = competitions.map(entries => ",\"competitions\":[{entries}]") else ""
  write_file(
    "club",
    "\{\"courses\":[{courses.join(",")}],\"overrides\":[{overrides.join(",")}]{listed}{more}}",
  )
}

fn cup_row(player: Str, score: Int, day: Int = 9) -> Text { "{may_row(day, player, score)},Cup" }

fn write_entries(rows: [Text]) { write_scores(rows, "date,player,course,scores,competition") }

// Returns each entrant's line of the cup's sheet, with one space between its cells.
fn cup_lines() -> List<Text> {
  run = run_command("results club scores Cup")
  expect run.stderr == "" and run.exit_code == 0
  run.stdout.lines()[4..].map(line => line.words().list().join(" "))
}

const four_holders: List<(Str, Str)> = [
  ("Ann", "10.0"),
  ("Bo", "11.4"),
  ("Cy", "-2.0"),
  ("Di", "20.0"),
]

fn four_rows(dis_first_hole: Str) -> List<Text> {
  di = "2026-05-09,Di,Flat,{dis_first_hole}{" 5".repeat(17)},Cup"
  [cup_row("Ann", 85), cup_row("Bo", 87), cup_row("Cy", 75), di]
}

test "a medal counts every stroke, though the handicap doesn't" with scenarios {
  with_tool(() => {
    write_cup_club(cup_json(), four_holders)
    write_entries(four_rows("12"))
    first_three: List<Text> = [
      "1 Ann 10.0 10 85 +3 +3 10.0",
      "2 Bo 11.4 11 87 +4 +4 11.4",
      "3 Cy -2.0 -2 75 +5 +5 -2.0",
    ]
    expect cup_lines() == first_three + ["4 Di 20.0 19 97 +6 +6 20.0"]
    expect run_command("history club scores Di --on 2026-05-10").stdout
      .contains("2026-05-09  Flat       18  20.0        93 ")

    write_entries(four_rows(each("x", "-")))
    expect cup_lines() == first_three + ["no return Di 20.0 19 none none none 20.0"]
  })
}

test "a Stableford can be won with an unfinished hole" with scenarios {
  with_tool(() => {
    (first_hole, gross) = each(("12", "97"), ("x", "none"))
    write_cup_club(cup_json("stableford"), four_holders)
    write_entries(four_rows(first_hole))
    expect cup_lines() == [
      "1 Di 20.0 19 {gross} 34 34 20.0",
      "2 Ann 10.0 10 85 33 33 10.0",
      "3 Bo 11.4 11 87 32 32 11.4",
      "4 Cy -2.0 -2 75 31 31 -2.0",
    ]
    expect run_command("results club scores Cup").stdout.contains("Cup: Stableford on 2026-05-09\n")
  })
}

test "ties go to a countback, whichever card came first" with scenarios {
  with_tool(() => {
    (format, score) = each(("medal", "+1"), ("stableford", "35"))
    dropped = [("Ann", 1), ("Bo", 2), ("Cy", 10), ("Di", 13), ("Ed", 16), ("Flo", 18)]
    write_cup_club(cup_json(format), dropped.map(((name, _)) => (name, "0.0")) + [("Gus", "10.0")])
    var rows = dropped.map(((name, hole)) => {
      "2026-05-09,{name},Flat,{"4 ".repeat(hole - 1)}5{" 4".repeat(18 - hole)},Cup"
    })

    rows.push(cup_row("Gus", 83))
    write_entries(each(rows, rows.reversed()))
    expect cup_lines() == [
      "1 Ann 0.0 0 73 {score} {score} last 9 0.0",
      "1 Bo 0.0 0 73 {score} {score} last 9 0.0",
      "3 Cy 0.0 0 73 {score} {score} last 6 0.0",
      "3 Gus 10.0 10 83 {score} {score} last 6 10.0",
      "5 Di 0.0 0 73 {score} {score} last 3 0.0",
      "6 Ed 0.0 0 73 {score} {score} last 1 0.0",
      "7 Flo 0.0 0 73 {score} {score} 0.0",
    ]
  })
}

test "a sheet covers the rounds so far, each by its own morning's handicap" with scenarios {
  after_two = """
    Cup: medal on 2026-05-09, 2026-05-09, 2026-05-10
    Allowance: 100%. Rounds so far: 2 of 3.

          Place  Player  Held 1  Strokes 1  Gross 1  Net 1  Held 2  Strokes 2  Gross 2  Net 2  Total  Countback   New handicap
              1  Bo        10.0         10       77     -5    10.0         10       79     -3     -8  last round          10.0
              2  Ann       18.0         18       82     -8    18.0         18       90      0     -8                       9.0
    no handicap  Cy        none       none       80   none    none       none       80   none   none                      none
    """
  with_tool(() => {
    dates = `"2026-05-09","2026-05-09","2026-05-10"`
    write_cup_club(cup_json(dates: dates, more: `,"allowance":100`), [("Bo", "10.0")])
    entered = [("Ann", 82), ("Ann", 90), ("Bo", 77), ("Bo", 79), ("Cy", 80), ("cy", 80)]
    rows = three_rounds("Ann").map(row => "{row},")
      + entered.map(((name, score)) => cup_row(name, score))
    write_entries(rows)
    expect run_command("results club scores Cup") == printed(after_two)

    write_entries(rows + [cup_row("Ann", 88, day: 10)])
    expect run_command("results club scores Cup").stdout.contains("Rounds so far: 3 of 3.")
    expect cup_lines() == [
      "1 Ann 18.0 18 82 -8 18.0 18 90 0 9.0 9 88 +7 -1 11.5",
      "no return Bo 10.0 10 77 -5 10.0 10 79 -3 - - - - none 10.0",
      "no handicap Cy none none 80 none none none 80 none - - - - none none",
    ]
  })
}

test "two tees share a sheet, and divisions go by the handicap before the limit" with scenarios {
  with_tool(() => {
    write_cup_club(
      cup_json(courses: `"Flat","Hill"`, more: `,"limit":28.0,"divisions":[12.4,30.0]`),
      [("Ann", "12.4"), ("Bo", "12.5"), ("Cy", "36.0"), ("Di", "20.0")],
    )
    on_hill = cup_row("Bo", 88).replace("Flat", "Hill")
    write_entries([cup_row("Ann", 85), on_hill, cup_row("Cy", 101), cup_row("Di", 94)])
    expect cup_lines() == [
      "1 Bo 2 1 12.5 15 88 0 0 12.5",
      "2 Ann 1 1 12.4 12 85 +1 +1 12.4",
      "3 Cy 3 1 36.0 27 101 +2 +2 36.0",
      "4 Di 2 2 20.0 19 94 +3 +3 20.0",
    ]
  })
}

test "a sheet has only entered cards, and entering one changes no other report" with scenarios {
  with_tool(() => {
    write_cup_club(cup_json("stableford", courses: `"Nine"`), [("Ann", "20.0")])
    (ordinary, entered) = (may_row(9, "Ann", 80), "2026-05-09,Ann,Nine,5 5 5 5 5 5 5 5 5")
    write_entries(["{ordinary},", "{entered}, cup"])
    expect cup_lines() == ["1 Ann 20.0 10 45 19 19 20.0"]
    expect run_command("show club scores Ann --on 2026-05-10").stdout
      .lines()
      .any(line => line.contains("Nine") and line.ends_with("waiting"))

    command = each("list club scores", "show club scores Ann", "history club scores Ann")
    with_column = run_command("{command} --on 2026-05-10")
    write_scores([ordinary, entered])
    expect with_column.exit_code == 0 and run_command("{command} --on 2026-05-10") == with_column
  })
}

test "results says if there are no cards, and refuses an unknown name or --on" with scenarios {
  with_tool(() => {
    write_cup_club(cup_json(), [])
    write_entries([])
    expect run_command("results club scores Cup") == printed("""
      Cup: medal on 2026-05-09
      Allowance: 95%. Rounds so far: 0 of 1.

      No cards have been entered.
      """)
    expect run_command("results club scores Vase")
      == failed(1, `there's no competition called "Vase"`)
    expect run_command(
      each("results club scores Cup --on 2026-05-10", "--on 2026-05-10 results club scores Cup")
    ) == failed(2, "results counts every card that's entered, so it doesn't take --on (see --help)")
  })
}

test "a sheet includes today's cards" with scenarios {
  with_tool(() => {
    day = "{time.date(Clock.now())}"
    write_cup_club(cup_json(dates: "\"{day}\""), [])
    write_entries([cup_row("Ann", 80).replace("2026-05-09", day)])
    expect cup_lines() == ["no handicap Ann none none 80 none none none"]
  })
}

test "an x in a Stableford is placed and earns its cut, and a - is no return" with scenarios {
  with_tool(() => {
    write_cup_club(cup_json("stableford"), [("Bo", "10.0")])
    last_hole = each("x", "-")
    card = "Flat,{"5 ".repeat(6)}{"4 ".repeat(11)}{last_hole},Cup"
    write_entries(
      three_rounds("Ann").map(row => "{row},")
        + [cup_row("Bo", 82), "2026-05-09,Ann,{card}", "2026-05-09,Di,{card}"]
    )
    placed: List<Text> = if last_hole == "x" {
      ["1 Ann 18.0 17 none 45 45 7.0", "2 Bo 10.0 10 82 36 36 10.0"]
    } else {
      ["1 Bo 10.0 10 82 36 36 10.0", "no return Ann 18.0 17 none none none 18.0"]
    }

    expect cup_lines() == placed + ["no handicap Di none none none none none none"]
  })
}
