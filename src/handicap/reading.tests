import random
import ./formula { Cut, Pick }
import ./samples

const pitch = `{"name":"Pitch","rating":8.5,"slope":90,"pars":[3,3,3],"stroke_indexes":[2,1,3]}`

fn club_json(more: Str = "", course: Str = pitch) -> Text { "\{\"courses\":[{course}]{more}}" }

fn club_error(text: Str) -> Text {
  _ = read_club(text) catch e { return e.message }
  "accepted"
}

fn cards_error(text: Str, club_text: Str = club_json()) -> Text {
  _ = with_cards(read_club(club_text), text) catch e { return e.message }
  "accepted"
}

fn row_error(row: Str) -> Text { cards_error("date,player,course,scores\n\n{row}\n") }

test "what a formula leaves out has its default" {
  expect read_club(club_json()).formula == Formula {}
  expect read_club(club_json(`,"formula":{"hard_cap":4,"cuts":[]}`)).formula
    == Formula { hard_cap: 4.0, cuts: [] }
}

fn formula_from(members: Str) -> Formula {
  read_club(club_json(",\"formula\":\{{members}}")).formula
}

// average.tests has the usual picks.
test "the defaults are those in README.md" {
  expect Formula {} == Formula {
    standard_slope: 113,
    hole_cap: 2,
    maximum: 54.0,
    recent: 20,
    percent: 100,
    cuts: [Cut { margin: 7.0, cut: 1.0 }, Cut { margin: 10.0, cut: 2.0 }],
    low_days: 365,
    low_after: 0,
    soft_cap: 3.0,
    soft_percent: 50,
    hard_cap: 5.0,
  }
}

test "every setting of a formula is read" {
  members = """
    "standard_slope": 120, "hole_cap": 3, "maximum": 36, "recent": 10, "percent": 96,
    "picks": [\{"results": 3, "best": 1, "adjustment": -2.0}, \{"results": 7, "best": 2}],
    "cuts": [\{"margin": 6.5, "cut": 0.5}],
    "low_days": 90, "low_after": 4, "soft_cap": 1.5, "soft_percent": 25, "hard_cap": 2.5
    """
  expect formula_from(members) == Formula {
    standard_slope: 120,
    hole_cap: 3,
    maximum: 36.0,
    recent: 10,
    picks: [Pick { results: 3, best: 1, adjustment: -2.0 }, Pick { results: 7, best: 2 }],
    percent: 96,
    cuts: [Cut { margin: 6.5, cut: 0.5 }],
    low_days: 90,
    low_after: 4,
    soft_cap: 1.5,
    soft_percent: 25,
    hard_cap: 2.5,
  }
}

test "every row is a card, in the order listed, even if it's a true repeat or out of date order" {
  rows = """
    date,player,course,scores,time
    2026-05-02,Ann,Pitch,1 X 999,
    2026-05-01,Ann,Pitch,3 3 3,08:00
    2026-05-01,Bo,Pitch,5 5 5,
    2026-05-01,Ann,Pitch,3 3 3,14:00
    """
  cards = with_cards(read_club(club_json()), rows).player("Ann").cards
  expect cards.map(card => card.date.day) == [2, 1, 1]
  expect cards[0].scores == [:strokes(1), :picked_up, :strokes(999)]
}

test "cards are read by their columns' names, as a spreadsheet saves them" {
  text =
    "\u{feff}Player, Scores,Note,Date,Course\r\n\"Lee, Ann\", 4  x -,windy, 2026-05-01,Pitch\r\n"
  card = with_cards(read_club(club_json()), text).player("Lee, Ann").cards[0]
  expect card.date == Date { year: 2026, month: 5, day: 1 }
  expect card.scores == [:strokes(4), :picked_up, :not_played]
}

test "extra columns are ignored, even if two have the same name" {
  text = "date,player,Signed,course,scores,Signed\n2026-05-01,Ann,AL,Pitch,4 4 4,BK\n"
  expect cards_error(text) == "accepted"
}

const extra_names: List<Text> = ["", " ", "note", "Note ", "player 2", "score", "\"a,b\""]

// Each of `extras` chooses a column's place and its name.
test "no extra column changes a card, whatever its name or place" (extras: List<(u8, u8)>) {
  var names: List<Text> = ["date", "player", "course", "scores"]
  var cells: List<Text> = ["2026-05-01", "Ann", "Pitch", "4 x -"]
  plain = with_cards(read_club(club_json()), "{names.join(",")}\n{cells.join(",")}")
  for (place, name) in extras {
    at = Int(place) % (names.size + 1)
    names.insert(at, extra_names[Int(name) % extra_names.size])
    cells.insert(at, "3 3 3")
  }

  wider = with_cards(read_club(club_json()), "{names.join(",")}\n{cells.join(",")}")
  expect wider.player("Ann") == plain.player("Ann")
}

const odd_notes: List<Text> = [
  "",
  "wet",
  `"`,
  `""`,
  `"wet`,
  `wet"`,
  `"wet, windy"`,
  `6" putt`,
  "\r",
]

// Each of `notes` chooses what's typed before a card and after it.
test "whatever is typed in the notes, every card counts or the file is refused" (
  notes: List<(u8, u8)>,
) {
  var text = "before,date,player,course,scores,after\n"
  for at, (first, last) in notes {
    before = odd_notes[Int(first) % odd_notes.size]
    after = odd_notes[Int(last) % odd_notes.size]
    text.add("{before},2026-05-01,P{at},Pitch,3 3 3,{after}\n")
  }

  club = with_cards(read_club(club_json()), text) catch _ { return }
  for at in 0..notes.size { expect club.player("P{at}").cards.size == 1 }
}

test "a line break in any cell is refused, with the line where its row starts" {
  var rows = List.filled(3, ["2026-05-01", "Ann", "Pitch", "3 3 3", "wet"].map(cell => "{cell}"))
  rows[0] = ["date", "player", "course", "scores", "note"]
  (row, column) = (each(0..3), each(0..5))
  cell = copy rows[row][column]
  rows[row][column] =
    each("\"{cell}\n\"", "\"\r\n\r\n{cell}\"", "\"{cell}\r\"", "\r{cell}", "\"{cell}")
  expect cards_error(rows.map(cells => cells.join(",")).join(each("\n", "\r\n")))
    .ends_with("a cell can't span lines, on line {row + 1}")
}

test "a line has no limit on its length" {
  expect cards_error(
    "date,player,course,scores,note\n2026-05-01,Ann,Pitch,4 4 4,{"a".repeat(2 << 20)}"
  ) == "accepted"
}

test "a quote in the wrong place is refused with its line" {
  expect row_error(`2026-02-03,A"nn,Pitch,3 3 3`)
    .starts_with("an unquoted cell contains a quote, on line 3")
}

test "a column that's needed can't be given twice" {
  expect cards_error("date,player,course,scores,{each("date", "Player", " course", "SCORES")}\n")
    .starts_with("two columns have the same name")
}

fn formula_error(members: Str) -> Text { club_error(club_json(",\"formula\":\{{members}}")) }

test "a formula that can't work is refused" {
  expect formula_error(`"hardcap":4`).contains("hardcap")
  expect formula_error(`"hard_cap":4.25`)
    == `"formula.hard_cap": must have at most 1 digits after the point`
  expect formula_error(`"hard_cap":-1`) == `"formula.hard_cap": must be 0 to 200`
  expect formula_error(`"recent":10`) == `"formula": a pick can't need more results than are recent`
  expect formula_error(`"picks":[]`) == `"formula": a formula needs at least one pick`
  expect formula_error(`"picks":[{"results":2,"best":3}]`)
    == `"formula.picks[0]": a pick can't take more results than there are`
  expect formula_error(`"picks":[{"results":2,"best":1},{"results":2,"best":2}]`)
    == `"formula": picks have to be in rising order of their results`
}

fn course_error(good: Str, bad: Str) -> Text {
  club_error(club_json(course: pitch.replace(good, bad)))
}

test "low_after is a whole number from 0 to recent" {
  expect formula_error(each(`"low_after":0`, `"low_after":20`, `"low_after":30,"recent":30`))
    == "accepted"
  expect formula_error(`"low_after":null`) == `"formula.low_after": is null`
  expect formula_error(`"low_after":21`) == `"formula": low_after can't be more than recent`
  expect formula_error("\"low_after\":{each("-1", "2.5", `"5"`, "true")}")
    .starts_with(`"formula.low_after": must be`)
}

test "a course that can't be played is refused" {
  expect course_error("90", "0") == `"courses[0].slope": must be 1 to 999`
  expect course_error("[2,1,3]", "[2,1]")
    == `"courses[0]": a course needs a stroke index for each hole`
  expect course_error("[2,1,3]", "[2,1,1]")
    == `"courses[0]": two holes can't have the same stroke index`
  expect course_error(pitch, "{pitch},{pitch}") == `two courses are called "Pitch"`
}

// Each row has the ends of a range, and then the numbers just outside it.
test "a setting is accepted to the ends of its range, and no further" {
  (name, accepted, refused) = each(
    ("standard_slope", ["1", "999"], ["0", "1000"]),
    ("hole_cap", ["0", "999"], ["-1", "1000"]),
    ("maximum", ["-200", "200"], ["-200.1", "200.1"]),
    ("percent", ["0", "100"], ["-1", "101"]),
    ("low_days", ["1", "4000000"], ["0", "4000001"]),
    ("soft_cap", ["0", "200"], ["-0.1", "200.1"]),
  )
  end = each(0, 1)
  expect formula_error("\"{name}\":{accepted[end]}") == "accepted"
  expect formula_error("\"{name}\":{refused[end]}").starts_with("\"formula.{name}\": must be")
}

test "a course's numbers are accepted to the ends of their ranges, and no further" {
  (usual, accepted, refused) = each(
    ("[3,3,3]", ["[1,3,3]", "[9,1,1]"], ["[0,3,3]", "[10,3,3]"]),
    ("[2,1,3]", ["[1,2,3]", "[18,2,3]"], ["[0,2,3]", "[19,2,3]"]),
  )
  end = each(0, 1)
  expect course_error(usual, accepted[end]) == "accepted"
  expect course_error(usual, refused[end]).contains("must be 1 to ")
}

test "a rating has to be in its range, and then near par" {
  lowest = `{"name":"Putt","rating":1,"slope":90,"pars":[1],"stroke_indexes":[1]}`
  expect club_error(club_json(course: lowest)) == "accepted"
  expect course_error("8.5", "200").starts_with(`"Pitch" has a rating of 200.0 and a par of 9,`)
  expect course_error("8.5", each("0.9", "200.1")) == `"courses[0].rating": must be 1 to 200`
}

test "overlapping overrides are refused" {
  first = `{"player":"Ann","from":"2026-01-01","handicap":9}`
  second = `{"player":"Ann","from":"2026-03-01","until":"2026-03-02","handicap":8}`
  expect club_error(club_json(",\"overrides\":[{first},{second}]"))
    == "Ann's override from 2026-03-01 overlaps the one from 2026-01-01"
}

// Each golfer's name as the club would list it, and as someone else might type it.
const golfers: List<(Text, Text)> = [("Ann", "ann "), ("Anne", "ANNE"), ("Bo O'Dea", "Bo  O’Dea")]

type Golfer = Int where 0 <= it <= 2

test "a club with members has just those players, and accepts just their cards and overrides" (
  is_member: [Bool; 3],
  overridden: List<Golfer>,
  carded: List<Golfer>,
) {
  members = [0, 1, 2].filter(golfer => is_member[golfer]).map(golfer => golfers[golfer].0)
  var overrides = List<Text>(), rows = "date,player,course,scores,card\n"
  for at, golfer in overridden {
    days = "\"from\":\"{samples.date(at)}\",\"until\":\"{samples.date(at)}\""
    overrides.push("\{\"player\":\"{golfers[golfer].1}\",{days},\"handicap\":9}")
  }

  for at, golfer in carded {
    rows.add("2026-05-01,{golfers[golfer].1},Pitch,3 3 3,{at}\n")
  }

  text = club_json(",\"members\":{json.encode(members)},\"overrides\":[{overrides.join(",")}]")

  if overridden.first_where(golfer => not is_member[golfer]) is some(stranger) {
    expect club_error(text) == "there's no member called \"{golfers[stranger].1.trim()}\""
  } else if carded.find_where(golfer => not is_member[golfer]) is some(at) {
    message = "there's no member called \"{golfers[carded[at]].1.trim()}\", on line {at + 2}"
    expect cards_error(rows, text) == message
  } else {
    club = with_cards(read_club(text), rows)
    expect club.player_names() == members
    for golfer in [0, 1, 2].filter(each => is_member[each]) {
      player = club.player(golfers[golfer].0)
      expect player.cards.size == carded.count(each => each == golfer)
      expect player.overrides.all.size == overridden.count(each => each == golfer)
    }
  }
}

test "an empty list of members admits nobody" {
  rows = "date,player,course,scores\n2026-05-01,Ann,Pitch,3 3 3"
  expect cards_error(rows, club_json(`,"members":[]`))
    == `there's no member called "Ann", on line 2`
}

test "a bad row is refused with its line" {
  expect row_error("2026-02-30,Ann,Pitch,3 3 3")
    == "date: must be a date, such as 2026-01-02, on line 3"
  expect row_error("2026-02-03,Ann,Pitch,3 3")
    == "the course has 3 holes, but the card has 2 scores, on line 3"
  expect row_error("2026-02-03,Ann,Pitch,3,3,3")
    == "a row has a different number of cells than the header, on line 3"
  expect row_error("2026-02-03,,Pitch,3 3 3") == "a name can't be blank, on line 3"
  expect row_error("2026-02-03,Ann,Links,3 3 3") == `there's no course called "Links", on line 3`

  word = each("0", "-4", "1000", "4.5", "99999999999999999999")
  expect row_error("2026-02-03,Ann,Pitch,3 {word} 3")
    == "\"{word}\" isn't a score from 1 to 999, x or -, on line 3"
}

const empty_cells: List<Text> = ["", " ", "\t", "\u{a0}", "\u{3000} ", `""`, `" "`]

// Each of `empty_rows` chooses a row's place below the header, and its cells.
test "empty rows change nothing but the line numbers" (empty_rows: List<(u8, List<u8>)>) {
  var lines: List<Text> = [
    "date,player,course,scores,note",
    "2026-05-01,Ann,Pitch,3 3 3,",
    "2026-05-02,Ann,Pitch,4 4 4,",
  ]
  plain = with_cards(read_club(club_json()), lines.join("\n"))
  for (place, cells) in empty_rows {
    row = cells.map(cell => empty_cells[Int(cell) % empty_cells.size]).join(",")
    lines.insert(1 + Int(place) % lines.size, row)
  }

  padded = with_cards(read_club(club_json()), lines.join("\n"))
  expect padded.player_names() == ["Ann"] and padded.player("Ann") == plain.player("Ann")

  // A row with anything in it isn't empty, and nor is a line break.
  last = each("?,,,,", ",,,,note", " ,?", "\",\"", ",,,,\"\n\"")
  expect cards_error("{lines.join("\n")}\n{last}").ends_with(", on line {lines.size + 1}")
}

// These differ as little as they can, and the last two only in where a cell ends.
const close_rows: List<[Text; 6]> = [
  ["2026-05-01", "Ann", "Pitch", "3 3 4", "", ""],
  ["2026-05-02", "Ann", "Pitch", "3 3 4", "", ""],
  ["2026-05-01", "ann", "Pitch", "3 3 4", "", ""],
  ["2026-05-01", "Ann", "Pitch ", "3 3 4", "", ""],
  ["2026-05-01", "Ann", "Pitch", "3 4 3", "", ""],
  ["2026-05-01", "Ann", "Pitch", "3 3 4", " ", ""],
  ["2026-05-01", "Ann", "Pitch", "3 3 4", "", " "],
  ["2026-05-01", "Ann", "Pitch", "3 3 4", "a,b", "c"],
  ["2026-05-01", "Ann", "Pitch", "3 3 4", "a", "b,c"],
]

test "every row counts once, or the first copy refuses the file, however it's saved" (seed: u32) {
  var rng = random.new(seed), text = "date,player,course,scores,note,note\n"
  var cards = List<(Int, [Text; 6])>(), expected: Text = "accepted"
  for line in 2..2 + rng.below(9) {
    if rng.below(4) == 0 {
      text.add(",,,,,\n")
      continue
    }

    cells = close_rows[rng.below(close_rows.size)]
    typed = cells.map(cell => if cell.has(',') or rng.below(4) == 0 { "\"{cell}\"" } else { cell })
    text.add(typed.join(",") + ["\n", "\r\n"][rng.below(2)])
    if expected == "accepted" and cards.first_where(card => card.1 == cells) is some(first) {
      expected = "the row on line {line} is an exact copy of the one on line {first.0}"
    }

    cards.push((line, cells))
  }

  members_only = club_json(`,"members":["Ann"]`)
  expect cards_error(text, members_only) == expected
  if expected == "accepted" {
    counted = with_cards(read_club(members_only), text).player("Ann").cards
    expect counted.map(card => "{card.date}") == cards.map(card => card.1[0])
  }
}

test "cards with no header are refused" {
  expect cards_error(each("", "2026-02-03,Ann,Pitch,3 3 3\n", ",,,\ndate,player,course,scores\n"))
    == `the first line has to name a column "date"`
}

const cup = `{"name":"Cup","format":"medal","dates":["2026-05-09"],"courses":["Pitch"]}`

// Putt has Pitch's three holes, and Chip has two.
fn club_with(competitions: Str) -> Text {
  chip = `{"name":"Chip","rating":6,"slope":90,"pars":[3,3],"stroke_indexes":[2,1]}`
  club_json(",\"competitions\":[{competitions}]", "{pitch},{pitch.replace("Pitch", "Putt")},{chip}")
}

// Returns the cup with these fields as well.
fn cup_and(fields: Str) -> Text { cup.replace("}", ",{fields}}") }

test "every field of a competition is read, and the last three may be left out" {
  vase = """
    \{"name": "Vase", "format": "stableford", "dates": ["2026-01-01", "2026-01-01", "2026-01-03"],
    "courses": ["putt ", "Pitch"], "allowance": 85, "limit": 28, "divisions": [-0.5, 12.4]}
    """
  expect read_club(club_with("{cup},{vase}")).competition_list() == [
    Competition {
      name: "Cup",
      format: :medal,
      dates: [Date { year: 2026, month: 5, day: 9 }],
      courses: ["Pitch"],
      allowance: 95,
      limit: none,
      divisions: [],
    },
    Competition {
      name: "Vase",
      format: :stableford,
      dates: [samples.date(0), samples.date(0), samples.date(2)],
      courses: ["putt ", "Pitch"],
      allowance: 85,
      limit: 28.0,
      divisions: [-0.5, 12.4],
    },
  ]
}

fn cup_error(good: Str, bad: Str) -> Text { club_error(club_with(cup.replace(good, bad))) }

test "a competition that can't be played is refused" {
  expect cup_error("Cup", each("", " \u{a0}")) == "a name can't be blank"
  expect cup_error(cup, "{cup},{cup.replace("Cup", " cup")}")
    == `two competitions are called " cup"`
  expect cup_error("Pitch", "Links") == `there's no course called "Links"`
  expect cup_error(`"Pitch"`, `"Pitch","Putt","Chip"`)
    == `the courses of "Cup" don't all have the same number of holes`
  expect cup_error(`"Pitch"`, "") == `"competitions[0]": a competition needs at least one course`
  expect cup_error(`"2026-05-09"`, "") == `"competitions[0]": a competition needs at least one date`
  expect cup_error(`"2026-05-09"`, `"2026-05-01","2026-05-10","2026-05-09"`)
    == `"competitions[0]": a competition's dates have to be in order`
  expect cup_error(`"medal"`, each(`"match"`, `"Medal"`, "0", "null"))
    .starts_with(`"competitions[0].format": `)
  expect cup_error(`"format":"medal",`, "") == `"competitions[0].format": is needed`
}

test "a competition's options are accepted to the ends of their ranges, and no further" {
  (name, accepted, refused) = each(
    ("allowance", ["0", "100"], ["-1", "101"]),
    ("allowance", ["1", "99"], ["92.5", "null"]),
    ("limit", ["-200", "null"], ["200.1", "28.05"]),
    ("divisions", ["[]", "[12.4,12.5]"], ["[12.4,12.4]", "[1,20.4,12.4]"]),
  )
  end = each(0, 1)
  expect club_error(club_with(cup_and("\"{name}\":{accepted[end]}"))) == "accepted"
  expect club_error(club_with(cup_and("\"{name}\":{refused[end]}"))).starts_with(`"competitions[0]`)
  expect club_error(club_with(cup_and(`"alowance":90`))).contains("alowance")
}

const entry_header = "date,player,course,scores, Competition"

fn entry_error(row: Str) -> Text {
  cards_error("{entry_header}\n2026-05-09,Ann,Pitch,3 3 3,Cup\n{row}", club_with(cup))
}

test "a card that doesn't fit its competition is refused with its line" {
  expect entry_error("2026-05-09,Bo,Pitch,3 3 3, Vase")
    == `there's no competition called "Vase", on line 3`
  expect entry_error("2026-05-10,Bo,Pitch,3 3 3,Cup")
    == `"Cup" has no round on 2026-05-10, on line 3`
  expect entry_error("2026-05-09,Bo,Putt,3 3 3,Cup") == `"Cup" isn't played on "Putt", on line 3`
  expect entry_error("2026-05-09,ann ,Pitch,3 3 3, cup")
    == `ann has more cards on 2026-05-09 than "Cup" has rounds, on line 3`
}

// Each step mends the mistake that was reported, and so uncovers the next.
test "of a header's mistakes, the first in the order of the columns that are needed is reported" {
  (header, message) = each(
    ("competition,competition", `the first line has to name a column "date"`),
    ("competition,competition,date,date", `two columns have the same name, "date"`),
    ("competition,competition,date", `the first line has to name a column "player"`),
    ("competition,competition,player,date", `the first line has to name a column "course"`),
    ("competition,competition,course,player,date", `the first line has to name a column "scores"`),
    (
      "competition,competition,scores,course,player,date",
      `two columns have the same name, "competition"`,
    ),
  )
  expect cards_error("{header}\n\"a quote that's left open", club_with(cup)) == message
}

// Each step mends the mistake that was reported, and so uncovers the next.
test "of a row's mistakes, the same one is always reported, and none from a later row" {
  (row, message) = each(
    (`soon,,,0 y,Vase,"`, "a quote is left open, but a cell can't span lines"),
    ("soon,,,0 y,Vase,", "a row has a different number of cells than the header"),
    ("soon,,,0 y,Vase", "date: must be a date, such as 2026-01-02"),
    ("2026-05-10,,,0 y,Vase", `"0" isn't a score from 1 to 999, x or -`),
    ("2026-05-10,,,- y,Vase", `"y" isn't a score from 1 to 999, x or -`),
    ("2026-05-10,,,- -,Vase", "a name can't be blank"),
    ("2026-05-10,Ann,,- -,Vase", `there's no competition called "Vase"`),
    ("2026-05-10,Ann,,- -,Cup", "a name can't be blank"),
    ("2026-05-10,Ann, Links ,- -,Cup", `"Cup" isn't played on "Links"`),
    ("2026-05-10,Ann,Pitch,- -,Cup", `"Cup" has no round on 2026-05-10`),
    ("2026-05-09,Ann,Pitch,- -,Cup", `Ann has more cards on 2026-05-09 than "Cup" has rounds`),
    ("2026-05-09,Ann, Links ,- -,", `there's no course called "Links"`),
    ("2026-05-09,Bo,Pitch,- -,Cup", "the course has 3 holes, but the card has 2 scores"),
    ("2026-05-09,Bo,Pitch,- - -,Cup", "no hole on the card was played"),
  )
  expect entry_error("{row}\n{row}\n\"a quote that's left open") == "{message}, on line 3"
}

test "a blank competition is ordinary play, and the column may be left out" {
  expect entry_error("2026-05-09,Ann,Putt,3 3 3,{empty_cells[each(0..empty_cells.size)]}")
    == "accepted"
  expect cards_error("date,player,course,scores\n2026-05-09,Ann,Pitch,3 3 3", club_with(cup))
    == "accepted"
}

test "the competition column is like any extra one, unless the club has competitions" {
  text = "{entry_header},competition\n2026-05-09,Ann,Pitch,3 3 3,Vase,Bowl"
  expect cards_error(text, each(club_json(), club_with(""))) == "accepted"
  expect cards_error(text, club_with(cup)) == `two columns have the same name, "competition"`
}

const gale = `{"date":"2026-01-02","course":"Pitch","adjustment":3}`

fn with_conditions(entries: Str) -> Text { club_json(",\"conditions\":[{entries}]") }

test "conditions are read in any order, and an empty list is like none" {
  calm = `{"adjustment":-1,"course":" pitch","date":"2026-01-01"}`
  var expected = read_club(club_json())
  expect read_club(with_conditions("")) == expected

  expected.add_conditions("Pitch", samples.date(0), -1)
  expected.add_conditions("Pitch", samples.date(1), 3)
  expect read_club(with_conditions(each("{gale},{calm}", "{calm},{gale}"))) == expected
}

fn gale_error(good: Str, bad: Str) -> Text { club_error(with_conditions(gale.replace(good, bad))) }

test "a bad entry in the conditions is refused" {
  expect gale_error("3", each("4", "-2")) == `"conditions[0].adjustment": must be -1 to 3`
  expect gale_error("3", each("1.5", `"2"`, "null")).starts_with(`"conditions[0].adjustment": `)
  expect gale_error("01-02", "02-30").starts_with(`"conditions[0].date": `)
  expect gale_error("Pitch", "Moor") == `there's no course called "Moor"`
  expect gale_error("}", `,"wind":9}`)
    == `"conditions[0]": line 1: the name at column 162 isn't allowed here`
  expect gale_error(`"date":"2026-01-02",`, "") == `"conditions[0].date": is needed`
  expect gale_error(`"course":"Pitch",`, "") == `"conditions[0].course": is needed`
  expect gale_error(`,"adjustment":3`, "") == `"conditions[0].adjustment": is needed`
  expect gale_error(gale, "{gale},{gale.replace("3", each("3", "0"))}")
    == `"Pitch" has two entries for its conditions on 2026-01-02`
}
