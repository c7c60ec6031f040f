// The tests in this folder run the real main on a simulated machine, and share these helpers. A
// test writes the files `club` and `scores`, or leaves them as the example's.
import server/scenarios { CommandResult, run_command, write_file }
import ../main

pub const example_club: [u8] = embed "../../example/club.json"
pub const example_scores: [u8] = embed "../../example/scores.csv"
pub const example_cup_club: [u8] = embed "../../example/cup-club.json"
pub const example_cup_scores: [u8] = embed "../../example/cup-scores.csv"

pub fn with_tool(scene: fn()) {
  files = [("club", example_club), ("scores", example_scores)]
  scenarios.run(main.main, autostart: false, files: files, scene)
}

// Runs a command that has to succeed, and returns what it prints.
pub fn output_of(command: Str) -> Text {
  run = run_command(command)
  expect run.stderr == "" and run.exit_code == 0
  run.stdout
}

pub fn failed(exit_code: u8, message: Str) -> CommandResult {
  CommandResult { exit_code, stderr: "handicap: {message}\n" }
}

// Runs `list` or `results`, and returns each player's line with one space between its cells.
pub fn table_of(command: Str) -> List<Text> {
  report = output_of(command)
  (_, some(below_title)) =
    report.cut_text("\nNot counted yet").0.cut_text("\n\n") else panic("no table")
  below_title.lines()[1..].map(line => line.words().list().join(" "))
}

// Writes the club's file. Each argument is a field's JSON, or the JSON of each item in its list,
// and a field that's none is left out.
pub fn write_club(
  courses: [Text] = usual_courses,
  formula: Str? = none,
  members: Str? = none,
  overrides: [Text]? = none,
  competitions: [Text]? = none,
  conditions: [Text]? = none,
) {
  var fields = "\"courses\":[{courses.join(",")}]"
  for (name, field) in [("formula", formula), ("members", members)] {
    if field is some(value) { fields.add(",\"{name}\":{value}") }
  }

  lists = [("overrides", overrides), ("competitions", competitions), ("conditions", conditions)]
  for (name, field) in lists {
    if field is some(items) { fields.add(",\"{name}\":[{items.join(",")}]") }
  }

  write_file("club", "\{{fields}}")
}

// On Flat, a round's differential is its score less 72.
const usual_courses: List<Text> = [
  course_json("Flat", "72.0"),
  course_json("Hill", "74.5", slope: 130, first_par: 5),
  course_json("Nine", "36.0", holes: 9),
]

// Its holes are par 4 after the first, with stroke indexes in order.
pub fn course_json(
  name: Str,
  rating: Str,
  holes: Size = 18,
  slope: Int = 113,
  first_par: Int = 4,
) -> Text {
  pars = List.filled_by(holes, hole => if hole == 0 { first_par } else { 4 })
  "\{\"name\":\"{name}\",\"rating\":{rating},\"slope\":{slope},\"pars\":{pars},"
    + "\"stroke_indexes\":{List.filled_by(holes, hole => hole + 1)}}"
}

// `more` has any other fields, each after a comma.
pub fn override_json(player: Str, handicap: Str, from: Str = "2026-01-01", more: Str = "") -> Text {
  "\{\"player\":\"{player}\",\"from\":\"{from}\",\"handicap\":{handicap}{more}}"
}

// `more` has any other fields, each after a comma.
pub fn cup_json(
  format: Str = "medal",
  dates: Str = `"2026-05-09"`,
  courses: Str = `"Flat"`,
  more: Str = "",
  name: Str = "Cup",
) -> Text {
  "\{\"name\":\"{name}\",\"format\":\"{format}\",\"dates\":[{dates}],\"courses\":[{courses}]{more}}"
}

// Makes an entry for a day in May 2026.
pub fn conditions_json(day: Int, course: Str, adjustment: Int) -> Text {
  "\{\"date\":\"2026-05-{day.zero_pad(2)}\",\"course\":\"{course}\",\"adjustment\":{adjustment}}"
}

// A row of the scores file, with each cell as it's typed.
pub data Row {
  date: Text,
  player: Text,
  course: Text,
  scores: Text,
  competition: Text = "",
  // The program ignores this column, except that rows with different notes aren't copies.
  note: Text = "",
}

// Makes the row for 18 holes on a day in May 2026. The strokes are spread evenly, with the extra
// ones on the first holes.
pub fn round(
  day: Int,
  player: Str,
  score: Int,
  course: Str = "Flat",
  competition: Str = "",
  note: Str = "",
) -> Row {
  scores = List.filled_by(18, hole => "{(score + 17 - hole) / 18}").join(" ")
  Row { ..card(day, player, scores, course, competition), note }
}

// Makes the row for a day in May 2026, from its score at each hole.
pub fn card(
  day: Int,
  player: Str,
  scores: Str,
  course: Str = "Flat",
  competition: Str = "",
) -> Row {
  Row { date: "2026-05-{day.zero_pad(2)}", player, course, scores, competition }
}

// These 92s, on May 1, 2 and 3, give a handicap of 18.0.
pub fn three_rounds(player: Str) -> List<Row> { List.filled_by(3, at => round(at + 1, player, 92)) }

// Returns the header and then the rows. The last two columns are there only if a row uses them.
pub fn csv_lines(rows: [Row]) -> List<Text> {
  header = Row {
    date: "date",
    player: "player",
    course: "course",
    scores: "scores",
    competition: "competition",
    note: "note",
  }

  has_entries = rows.any(row => row.competition != "")
  has_notes = rows.any(row => row.note != "")
  ([header] + rows).map(row => {
    var line = "{row.date},{row.player},{row.course},{row.scores}"
    if has_entries { line.add(",{row.competition}") }
    if has_notes { line.add(",{row.note}") }
    line
  })
}

// The first row is on line 2.
pub fn write_scores(rows: [Row]) { write_file("scores", csv_lines(rows).join("\n") + "\n") }
