// These tests run the real main on a simulated machine.
import tasks
import server/scenarios { CommandResult, run_command, start_command, write_file }

const club_json: [u8] = embed "../example/club.json"
const scores_csv: [u8] = embed "../example/scores.csv"
const cup_club_json: [u8] = embed "../example/cup-club.json"
const cup_scores_csv: [u8] = embed "../example/cup-scores.csv"

fn with_tool(scene: fn()) {
  scenarios.run(main, autostart: false, files: [("club", club_json), ("scores", scores_csv)], scene)
}

fn printed(lines: Str) -> CommandResult { CommandResult { stdout: "{lines}\n" } }

fn failed(exit_code: u8, message: Str) -> CommandResult {
  CommandResult { exit_code, stderr: "handicap: {message}\n" }
}

test "list has a line for each player" with scenarios {
  expected = """
    Handicaps on the morning of 2026-06-15

    Player  Handicap   Low  Rounds  Last course  To keep it
    Ann         13.9  10.2      13  Meadow       37 or better
    Bo          17.8  17.8       5  Heath        any score
    Cy          24.0  24.0       1  Heath        set by the committee
    Di          none  none       0

    Not counted yet: 1 card dated 2026-06-15 or later.
    """
  with_tool(() => {
    expect run_command("list club scores --on 2026-06-15") == printed(expected)
  })
}

test "show marks the results that count, and the rounds that are joined or waiting" with scenarios {
  expected = """
    Ann holds 13.9 on the morning of 2026-07-01.
    Revised on 2026-05-24: best 3 of 8 is 15.6, held by the soft cap above a low of 10.2.

    Round  Date        Course  Holes  Held  Adjusted  Differential   Result  Cuts  Counts as
        4  2026-03-28  Heath      18  10.2        85          12.1     12.1             12.1
        5  2026-04-04  Heath      18  10.2        93          19.2     19.2
        7  2026-04-18  Heath      18  11.7        95          20.9     20.9
        6  2026-04-11  Meadow      9  11.7        42           9.3   joined
        8  2026-04-25  Heath      12  11.7        60          11.9     18.2             18.2
        9  2026-05-02  Heath      18  11.7        92          18.3     18.3
       10  2026-05-09  Heath      18  12.1        94          20.0     20.0
       11  2026-05-23  Heath      18  12.3        90          16.5     16.5             16.5
       12  2026-05-23  Heath      18  12.3        95          20.9     20.9
       13  2026-06-13  Meadow      9  13.9        40           7.2  waiting

    Course  Par  Playing handicap  To keep it
    Heath    72                15  85 or better
    Meadow   34                 6  37 or better
    """
  with_tool(() => {
    expect run_command("show club scores ann --on 2026-07-01") == printed(expected)
  })
}

test "show has the cuts" with scenarios {
  expected = """
    Bo holds 17.8 on the morning of 2026-07-01.
    Revised on 2026-05-31: best 2 of 5 is 17.8.

    Round  Date        Course  Holes  Held  Adjusted  Differential  Result  Cuts  Counts as
        1  2026-03-14  Heath      18  none        99          24.5    24.5   1.0
        2  2026-03-28  Heath      18  none       102          27.1    27.1   1.0
        3  2026-04-11  Heath      18  none        98          23.6    23.6   1.0       22.6
        4  2026-05-02  Heath      18  22.6       100          25.3    25.3   1.0
        5  2026-05-30  Heath      18  22.6        87          13.9    13.9   1.0       12.9

    Course  Par  Playing handicap  To keep it
    Heath    72                19  any score
    Meadow   34                 8  any score
    """
  with_tool(() => {
    expect run_command("show club scores Bo --on 2026-07-01") == printed(expected)
  })
}

test "show explains a handicap that doesn't come from results" with scenarios {
  with_tool(() => {
    (arguments, sentence) = each(
      ("Cy --on 2026-07-31", "Revised on 2026-06-01: set by the committee (back from injury).\n"),
      (
        "Cy --on 2026-08-01",
        "2026-08-01: the committee's figure, until there are enough results.\n",
      ),
      (
        "Di --on 2026-07-01",
        "Di has no handicap on the morning of 2026-07-01.\nThe first comes after 3 results.\n",
      ),
    )
    expect run_command("show club scores {arguments}").stdout.contains(sentence)
    expect run_command("show club scores Ed") == failed(1, `there's no player called "Ed"`)
  })
}

test "history has every round and every handicap" with scenarios {
  expected = """
    History of Ann to the morning of 2026-09-01

    Round  Date        Course  Holes  Held  Adjusted  Differential
        1  2026-03-07  Heath      18  none        86          13.0
        2  2026-03-14  Heath      18  none        84          11.2
        3  2026-03-21  Heath      18  none        87          13.9
        4  2026-03-28  Heath      18  10.2        85          12.1
        5  2026-04-04  Heath      18  10.2        93          19.2
        6  2026-04-11  Meadow      9  11.7        42           9.3
        7  2026-04-18  Heath      18  11.7        95          20.9
        8  2026-04-25  Heath      12  11.7        60          11.9
        9  2026-05-02  Heath      18  11.7        92          18.3
       10  2026-05-09  Heath      18  12.1        94          20.0
       11  2026-05-23  Heath      18  12.3        90          16.5
       12  2026-05-23  Heath      18  12.3        95          20.9
       13  2026-06-13  Meadow      9  13.9        40           7.2

    From        Handicap  Rounds counted  How
    2026-03-22      10.2  2               best 1 of 3 less 1.0 is 10.2
    2026-03-29      10.2  2               best 1 of 4 less 1.0 is 10.2
    2026-04-05      11.7  2 4             best 2 of 5 is 11.7
    2026-04-19      11.7  2 4             best 2 of 6 is 11.7
    2026-04-26      11.7  2 4             best 2 of 7 is 11.7
    2026-05-03      12.1  1 2 4           best 3 of 8 is 12.1
    2026-05-10      12.3  2 3 4           best 3 of 8 is 12.4, held by the soft cap above a low of 10.2
    2026-05-24      13.9  4 6+8 11        best 3 of 8 is 15.6, held by the soft cap above a low of 10.2
    """
  with_tool(() => {
    expect run_command("history club scores Ann --on 2026-09-01") == printed(expected)
  })
}

test "history names a cut once, on the morning after it's earned" with scenarios {
  with_tool(() => {
    write_file("more", concat([scores_csv, "2026-06-30,Bo,Heath,{"6 ".repeat(18)}\n"]))
    out = run_command("history club more Bo --on 2026-09-01").stdout
    expect out.contains(
      "2026-05-31      17.8  3 5             best 2 of 5 is 17.8; round 5 earned a cut of 1.0\n"
    )
    expect out.ends_with("2026-07-01      17.8  3 5             best 2 of 6 is 17.8\n")
  })
}

test "a name can't send escapes to the terminal" with scenarios {
  with_tool(() => {
    write_file("odd", "date,player,course,scores\n2020-01-01,A\u{1b}c,Meadow,4 - - - - - - - -\n")
    expect run_command(
      each("list club odd", "show club odd A\u{1b}c", "history club odd A\u{1b}c")
    ).stdout.contains("A\u{fffd}c")
  })
}

test "with no date, it's today where the user is" with scenarios {
  with_tool(() => {
    (setting, offset) = each(("TZ=EAST-14", 14h), ("TZ=WEST12", -12h))
    heading = "Handicaps on the morning of {time.date(Clock.now() + offset)}\n"
    expect run_command("{setting} list club scores").stdout.starts_with(heading)
  })
}

test "a mistake in a file exits with 1, and one that can't be read with 2" with scenarios {
  with_tool(() => {
    write_file("bad", "date,player,course,scores\n2026-01-01,Ann,Links,4\n")
    expect run_command("list club bad")
      == failed(1, `bad: there's no course called "Links", on line 2`)
    write_file("bad", "\{}")
    expect run_command("list bad scores") == failed(1, `bad: "courses": is needed`)
    expect run_command("list club x") == failed(2, `"x": no such file or folder`)
    expect run_command("list club scores --on soon").exit_code == 2
  })
}

// Changes one byte of a valid file, or truncates the file there.
fn damaged(valid: [u8], position: u16, new_byte: u8?) -> Text {
  var bytes = copy valid
  index = Int(position) % bytes.size
  if new_byte is some(byte) { bytes[index] = byte } else { bytes.truncate(index) }
  bytes.utf8_lossy()
}

fn every_report(club_text: Str, scores_text: Str) -> Text {
  loaded = reading.with_cards(reading.read_club(club_text), scores_text) catch e {
    return e.message
  }

  morning = Date { year: 9999, month: 12, day: 31 }
  var out = reports.list(loaded, morning)
  for name in loaded.player_names() {
    out.add(reports.show(loaded, name, morning) + reports.full_history(loaded, name, morning))
  }

  for competition in loaded.competition_list() {
    out.add(results.report(loaded.results(competition.name)))
  }

  out
}

test "damaged input never panics or hangs" (position: u16, new_byte: u8?) {
  _ = tasks.isolated(limits: tasks.Limits { cpu: :total(5s), memory: 1 << 28 }, () => {
    [(club_json, scores_csv), (cup_club_json, cup_scores_csv)].sum(((club_text, scores_text)) => {
      every_report(damaged(club_text, position, new_byte), scores_text.utf8_lossy()).size
        + every_report(club_text.utf8_lossy(), damaged(scores_text, position, new_byte)).size
    })
  })
}

test "a reader that goes away ends the tool with 141" with scenarios {
  with_tool(() => {
    process = start_command("list club scores")
    process.close_output()
    expect process.wait_for_exit(1m) == 141
  })
}

// Writes a club whose one course is Flat. `more` has the JSON's other fields, each after a comma.
fn write_flat_club(more: Str = "") {
  holes = `"pars":[4,4,4,4,4,4,4,4,4,4,4,4,4,4,4,4,4,4],`
    + `"stroke_indexes":[1,2,3,4,5,6,7,8,9,10,11,12,13,14,15,16,17,18]`
  write_file(
    "club",
    "\{\"courses\":[\{\"name\":\"Flat\",\"rating\":72.0,\"slope\":113,{holes}}]{more}}",
  )
}

// Makes the row for a round at Flat in May 2026, with its strokes spread evenly.
fn may_row(day: Int, player: Str, score: Int) -> Text {
  strokes = List.filled_by(18, hole => "{(score + 17 - hole) / 18}").join(" ")
  "2026-05-{day.zero_pad(2)},{player},Flat,{strokes}"
}

fn write_scores(rows: [Text], header: Str = "date,player,course,scores") {
  write_file("scores", "{header}\n{rows.join("\n")}\n")
}

// Returns each player's line of `list`, with one space between its cells.
fn listed(morning: Str) -> List<Text> {
  run = run_command("list club scores --on {morning}")
  expect run.stderr == "" and run.exit_code == 0
  players = run.stdout.split_text("\n\n").list()[1].lines()[1..]
  players.map(line => line.words().list().join(" "))
}

// Ann's third round is her best.
fn write_noted_scores(notes: [Str]) {
  scores = [92, 92, 85, 92]
  rows = List.filled_by(4, at => "{may_row(at + 1, "Ann", scores[at])},{notes[at]}")
  write_scores(rows, "date,player,course,scores,note")
}

test "a ditto mark or a line break in a note refuses the file" with scenarios {
  with_tool(() => {
    write_flat_club()
    (second, third) = each((`"`, `"`), ("\"wet\nand windy\"", ""), (`"`, `"wet"`), (`"`, ""))
    write_noted_scores(["medal", second, third, ""])
    expect run_command("list club scores --on 2026-06-01")
      == failed(1, "scores: a quote is left open, but a cell can't span lines, on line 3")
  })
}

test "a note can have a quote or a comma, if it's quoted" with scenarios {
  with_tool(() => {
    write_flat_club()
    write_noted_scores(["medal", `""""`, `""""`, `"wet, windy"`])
    expect listed("2026-06-01") == ["Ann 12.0 11.0 4 Flat 84 or better"]
  })
}

test "a golfer has one record, however her spaces and her apostrophe are typed" with scenarios {
  with_tool(() => {
    spellings = ["Ann O'Neil", "ann  O’Neil", "Ann\u{a0}O'Neil"]
    write_flat_club()
    write_scores(List.filled_by(3, at => may_row(at + 1, spellings[at], 92)))
    expect listed("2026-06-01") == ["Ann O'Neil 18.0 18.0 3 Flat 91 or better"]
    expect run_command("show club scores \"{spellings[each(0..3)]}\" --on 2026-06-01").stdout
      .starts_with("Ann O'Neil holds 18.0 ")
    expect run_command(`show club scores "AnnO'Neil"`)
      == failed(1, `there's no player called "AnnO'Neil"`)
  })
}

const ann_and_bo = `,"members":["Ann","Bo"]`

fn three_rounds(player: Str) -> List<Text> { List.filled_by(3, at => may_row(at + 1, player, 92)) }

test "an override or a card for someone who isn't a member is refused" with scenarios {
  with_tool(() => {
    write_flat_club(
      ann_and_bo + `,"overrides":[{"player":"Anne","from":"2026-05-10","handicap":9}]`
    )
    write_scores(three_rounds("ann"))
    expect run_command("list club scores") == failed(1, `club: there's no member called "Anne"`)

    write_flat_club(ann_and_bo)
    write_scores(three_rounds("ann") + [may_row(4, "Anne", 92)])
    expect run_command("list club scores")
      == failed(1, `scores: there's no member called "Anne", on line 5`)
  })
}

test "every member is listed and can be shown, even with no cards" with scenarios {
  with_tool(() => {
    write_flat_club(ann_and_bo)
    write_scores(three_rounds("ann"))
    expect listed("2026-06-01") == ["Ann 18.0 18.0 3 Flat 91 or better", "Bo none none 0"]
    expect run_command("show club scores bo --on 2026-06-01") == printed(
      "Bo has no handicap on the morning of 2026-06-01.\nThe first comes after 3 results."
    )
  })
}

test "a blank member is refused, and so are two that match" with scenarios {
  with_tool(() => {
    (members, message) = each(
      (`"Ann","ANN"`, `two members are called "ANN"`),
      (`"Al O'Dea","Bo","Al  O’Dea"`, `two members are called "Al  O’Dea"`),
      (`"Ann",""`, "a name can't be blank"),
      (`" \u00a0"`, "a name can't be blank"),
    )
    write_flat_club(",\"members\":[{members}]")
    expect run_command("list club scores") == failed(1, "club: {message}")
  })
}

test "a spreadsheet's empty rows are skipped, but still count as lines" with scenarios {
  with_tool(() => {
    write_flat_club()
    rounds = three_rounds("Ann")
    write_scores([rounds[0], ",,,", rounds[1], " , ", rounds[2]])
    expect listed("2026-06-01") == ["Ann 18.0 18.0 3 Flat 91 or better"]

    write_scores([rounds[0], ",,,", rounds[1], " , ", rounds[2].replace("Flat", "Links")])
    expect run_command("list club scores")
      == failed(1, `scores: there's no course called "Links", on line 6`)

    write_scores([rounds[0], ",Ann,,"])
    expect run_command("list club scores")
      == failed(1, "scores: date: must be a date, such as 2026-01-02, on line 3")
  })
}

// Ann plays off 10.0 until the committee sets 22.0, and then she scores `later` three times.
fn write_injury(later: Int, more: Str) {
  formula = `"formula":{"recent":3,"picks":[{"results":3,"best":1}]}`
  fields = `"player":"Ann","from":"2026-05-10","until":"2026-05-20","handicap":22.0`
  write_flat_club(",{formula},\"overrides\":[\{{fields}{more}}]")
  write_scores(
    [1, 2, 3, 11, 12, 13].map(day => may_row(day, "Ann", if day < 10 { 82 } else { later }))
  )
}

test "an override leaves the low alone, unless it resets it" with scenarios {
  with_tool(() => {
    write_injury(96, each("", `,"resets_low":false`))
    expect listed("2026-05-21") == ["Ann 15.0 10.0 6 Flat any score"]

    write_injury(96, `,"resets_low":true`)
    expect listed("2026-05-09") == ["Ann 10.0 10.0 3 Flat set by the committee"]
    expect listed("2026-05-10") == ["Ann 22.0 22.0 3 Flat set by the committee"]
    expect listed("2026-05-21") == ["Ann 24.0 22.0 6 Flat any score"]
  })
}

test "the cap holds above a low that was reset, and a target allows for it" with scenarios {
  with_tool(() => {
    write_injury(102, `,"resets_low":true`)
    expect run_command("show club scores Ann --on 2026-05-21").stdout.starts_with("""
      Ann holds 27.0 on the morning of 2026-05-21.
      Revised on 2026-05-21: best 1 of 3 is 30.0, held by the hard cap above a low of 22.0.
      """)

    // On the override's last day, the old low would have kept her to 15.0 whatever she scored.
    expect listed("2026-05-20") == ["Ann 22.0 22.0 6 Flat 94 or better"]
  })
}

test "a club can wait before it caps a newcomer" with scenarios {
  with_tool(() => {
    (low_after, line) = each(
      (0, "Ann 20.5 16.0 6 Flat 98 or better"),
      (5, "Ann 21.5 18.0 6 Flat 98 or better"),
      (6, "Ann 22.0 22.0 6 Flat 98 or better"),
      (7, "Ann 22.0 none 6 Flat 98 or better"),
    )
    write_flat_club(",\"formula\":\{\"low_after\":{low_after}}")
    write_scores(
      [1, 2, 3, 4, 5, 6].map(day => may_row(day, "Ann", if day == 1 { 90 } else { 100 }))
    )
    expect listed("2026-05-04")[0].starts_with("Ann 16.0 ")
    expect listed("2026-05-05")[0].starts_with("Ann 17.0 ")
    expect listed("2026-05-06")[0].starts_with("Ann 18.0 ")
    expect listed("2026-05-07") == [line]
  })
}

test "a low_after that's out of range exits with 1" with scenarios {
  with_tool(() => {
    (low_after, message) = each(
      (21, `"formula": low_after can't be more than recent`),
      (-1, `"formula.low_after": must be at least 0`),
    )
    write_flat_club(",\"formula\":\{\"low_after\":{low_after}}")
    expect run_command("list club scores") == failed(1, "club: {message}")
  })
}

test "results prints the sheet in README.md, whatever the time or the time zone" with scenarios {
  expected = """
    May Medal: medal on 2026-05-09
    Allowance: 95%. Rounds so far: 1 of 1.

          Place  Player  Division  Place in it  Held  Strokes  Gross   Net  Total  Countback  New handicap
              1  Bo             2            1  17.8       18     91    +1     +1  last 9             17.8
              2  Ann            1            1   9.2        9     82    +1     +1                      8.4
              3  Cy             2            2  30.0       29    105    +4     +4                     30.0
    no handicap  Di          none         none  none     none     96  none   none                     none
      no return  Ed             1         none   6.1        6   none  none   none                      6.1
    """
  with_tool(() => {
    write_file("club", cup_club_json)
    write_file("scores", cup_scores_csv)
    expect run_command("{each("", "TZ=Nowhere/Known")} results club scores 'may  medal'")
      == printed(expected)
  })
}

test "a name on a result sheet can't send escapes to the terminal" with scenarios {
  with_tool(() => {
    write_file("club", cup_club_json.replace("May Medal", `M\u001bc`))
    write_file("scores", cup_scores_csv.replace("May Medal", "M\u{1b}c").replace("Di", "D\u{1b}c"))
    out = run_command("results club scores M\u{1b}c").stdout
    expect out.starts_with("M\u{fffd}c: ") and out.contains("D\u{fffd}c")
  })
}
