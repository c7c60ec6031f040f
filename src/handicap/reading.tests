const pitch = `{"name":"Pitch","rating":8.5,"slope":90,"pars":[3,3,3],"stroke_indexes":[2,1,3]}`

fn club_json(more: Str = "", course: Str = pitch) -> Text { "\{\"courses\":[{course}]{more}}" }

fn club_error(text: Str) -> Text {
  _ = read_club(text) catch e { return e.message }
  "accepted"
}

fn cards_error(text: Str) -> Text {
  _ = with_cards(read_club(club_json()), text) catch e { return e.message }
  "accepted"
}

fn row_error(row: Str) -> Text { cards_error("date,player,course,scores\n\n{row}\n") }

test "what a formula leaves out has its default" {
  expect read_club(club_json()).formula == Formula {}
  expect read_club(club_json(`,"formula":{"hard_cap":4,"cuts":[]}`)).formula
    == Formula { hard_cap: 4.0, cuts: [] }
}

test "cards are read by their columns' names, as a spreadsheet saves them" {
  text =
    "\u{feff}Player, Scores,Note,Date,Course\r\n\"Lee, Ann\", 4  x -,windy, 2026-05-01,Pitch\r\n"
  card = with_cards(read_club(club_json()), text).player("Lee, Ann").cards[0]
  expect card.date == Date { year: 2026, month: 5, day: 1 }
  expect card.scores == [:strokes(4), :picked_up, :not_played]
}

fn formula_error(members: Str) -> Text { club_error(club_json(",\"formula\":\{{members}}")) }

test "a formula that can't work is refused" {
  expect formula_error(`"hardcap":4`).contains("hardcap")
  expect formula_error(`"hard_cap":4.25`)
    == `"formula.hard_cap": must have at most 1 digits after the point`
  expect formula_error(`"hard_cap":-1`) == `"formula.hard_cap": must be 0 to 200`
  expect formula_error(`"recent":10`) == `"formula": a pick can't need more results than are recent`
  expect formula_error(`"picks":[]`) == `"formula": a formula needs at least one pick`
  expect formula_error(`"picks":[{"results":2,"best":3}]`)
    == `"formula.picks[0]": a pick can't take more results than there are`
  expect formula_error(`"picks":[{"results":2,"best":1},{"results":2,"best":2}]`)
    == `"formula": picks have to be in rising order of their results`
}

fn course_error(good: Str, bad: Str) -> Text {
  club_error(club_json(course: pitch.replace(good, bad)))
}

test "a course that can't be played is refused" {
  expect course_error("90", "0") == `"courses[0].slope": must be 1 to 999`
  expect course_error("[2,1,3]", "[2,1]")
    == `"courses[0]": a course needs a stroke index for each hole`
  expect course_error("[2,1,3]", "[2,1,1]")
    == `"courses[0]": two holes can't have the same stroke index`
  expect course_error(pitch, "{pitch},{pitch}") == `two courses are called "Pitch"`
}

test "overlapping overrides are refused" {
  first = `{"player":"Ann","from":"2026-01-01","handicap":9}`
  second = `{"player":"Ann","from":"2026-03-01","until":"2026-03-02","handicap":8}`
  expect club_error(club_json(",\"overrides\":[{first},{second}]"))
    == "Ann's override from 2026-03-01 overlaps the one from 2026-01-01"
}

test "a bad row is refused with its line" {
  expect row_error("2026-02-30,Ann,Pitch,3 3 3")
    == "date: must be a date, such as 2026-01-02, on line 3"
  expect row_error("2026-02-03,Ann,Pitch,3 3")
    == "the course has 3 holes, but the card has 2 scores, on line 3"
  expect row_error("2026-02-03,Ann,Pitch,3,3,3")
    == "a row has a different number of cells than the header, on line 3"
  expect row_error("2026-02-03,,Pitch,3 3 3") == "a name can't be blank, on line 3"
  expect row_error("2026-02-03,Ann,Links,3 3 3") == `there's no course called "Links", on line 3`

  word = each("0", "-4", "1000", "4.5", "99999999999999999999")
  expect row_error("2026-02-03,Ann,Pitch,3 {word} 3")
    == "\"{word}\" isn't a score from 1 to 999, x or -, on line 3"
}

test "cards with no header are refused" {
  expect cards_error(each("", "2026-02-03,Ann,Pitch,3 3 3\n"))
    == `the first line has to name a column "date"`
}
