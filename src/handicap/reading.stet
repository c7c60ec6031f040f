// Reads a club from JSON, and its cards from CSV. README.md describes both.
import csv
import json { Json }
import system
import time { Date }
import unicode
import ./card { Score, Strokes }
import ./club { Club }
import ./committee { Override }
import ./competition { Competition }
import ./conditions { Adjustment }
import ./course { Course }
import ./formula { Formula, Handicap }
import ./names { is_blank_name }

// Says what's wrong with the text, and where.
pub data Invalid { message: Text }

data ClubFile {
  formula: Formula = Formula {},
  courses: List<Course>,
  members: List<Text>? = none,
  overrides: List<OverrideEntry> = [],
  competitions: List<Competition> = [],
  conditions: List<ConditionsEntry> = [],
}

data OverrideEntry {
  player: Text,
  from: Date,
  until: Date? = none,
  handicap: Handicap,
  reason: Text = "",
  resets_low: Bool = false,
}

data ConditionsEntry { date: Date, course: Text, adjustment: Adjustment }

ClubFile is Json

// An unknown name is refused, since a misspelled part of the formula would silently get its
// default.
pub fn read_club(text: Str) -> Club fails Invalid {
  file = json.decode_strict<ClubFile>(text) catch e { fail Invalid { message: "{e}" } }
  club_from(file) catch e { fail Invalid { message: "{e}" } }
}

fn club_from(file: ClubFile) -> Club {
  var club = match file.members {
    some(members) => Club.of_members(file.formula, members)
    none => Club.new(file.formula)
  }

  for course in file.courses { club.add_course(course) }
  for entry in file.conditions {
    club.add_conditions(entry.course, entry.date, entry.adjustment)
  }

  for competition in file.competitions { club.add_competition(competition) }
  for entry in file.overrides {
    added = Override {
      from: entry.from,
      until: entry.until,
      handicap: entry.handicap,
      reason: entry.reason,
      resets_low: entry.resets_low,
    }

    club.add_override(entry.player, added)
  }

  club
}

// Returns the club with these cards added. One bad row refuses them all, because leaving a round
// out would change every handicap after it.
pub fn with_cards(take club: Club, text: Str) -> Club fails Invalid {
  add_cards(edit club, text) catch e {
    fail match e {
      Invalid(invalid) => invalid
      csv.ParseError(error) => Invalid { message: "{error}" }
    }
  }

  club
}

// Reads CSV in which a row is one line. If a cell could span lines, as CSV allows, two ditto marks
// would make one cell of all the cards between them.
type Rows { lines: List<Str>, line: Size = 0, reader: csv.LineReader }

fn Rows.new(text: Str) -> Rows {
  // `csv.named_line_reader` would refuse a repeated name, even among the columns that are ignored.
  var reader = csv.line_reader(',')
  reader.max_row_bytes = system.no_limit
  Rows { lines: text.lines(), reader }
}

// Moves on to the next row, or returns false if there's none.
fn Rows.next(edit self) -> Bool {
  while @lines.get(@line) is some(text) {
    @line += 1
    if text.has('\r') {
      fail on_line(@line, "a CR has no LF after it, and a cell can't span lines")
    }

    match @reader.add_line(text) {
      :row => return true
      :invalid(kind) => fail csv.ParseError { line: @line, kind }
      :need_input => if @reader.is_mid_row() {
        fail on_line(@line, "a quote is left open, but a cell can't span lines")
      }
    }
  }

  false
}

// The order of these steps decides which of a row's mistakes is reported.
fn add_cards(edit club: Club, text: Str) {
  var rows = Rows.new(text), seen = SeenRows {}
  header = if rows.next() { rows.reader.row } else { [] }
  columns = Columns.find(header, has_competitions: not club.competition_list().is_empty())
  while rows.next() {
    (cells, line) = (rows.reader.row[..], rows.line)
    if is_empty_row(cells) { continue }
    columns.check_count(cells, line)
    seen.add_unless_copy(cells, line)
    row = columns.parse(cells, line)
    add_row(edit club, row) catch e { fail on_line(line, "{e}") }
  }
}

fn is_empty_row(cells: [Text]) -> Bool { cells.all(cell => unicode.trim(cell).is_empty()) }

// A row is known by its cells, joined by the line break that none of them can hold.
type SeenRows { line_of: Map<Text, Size> = Map() }

fn SeenRows.add_unless_copy(edit self, cells: [Text], line: Size) fails Invalid {
  if @line_of.put(cells.join("\n"), line) is some(first) {
    fail Invalid { message: "the row on line {line} is an exact copy of the one on line {first}" }
  }
}

// What a row says, before the club has checked it. `competition` is none for ordinary play.
data CardRow { date: Date, player: Str, course: Str, scores: List<Score>, competition: Str? }

fn add_row(edit club: Club, take row: CardRow) {
  CardRow { date, player, course, scores, competition } = take row
  match competition {
    some(name) => club.enter_card(name, player, date, course, scores)
    none => club.add_card(player, date, course, scores)
  }
}

// How many columns the header has, and where those that are read are.
data Columns {
  count: Size,
  date: Size,
  player: Size,
  course: Size,
  scores: Size,
  competition: Size?,
}

fn Columns.find(header: [Text], has_competitions: Bool) -> Columns fails Invalid {
  headings = header.map(heading => heading.trim().lower_ascii())
  Columns {
    count: headings.size,
    date: find_column(headings, "date"),
    player: find_column(headings, "player"),
    course: find_column(headings, "course"),
    scores: find_column(headings, "scores"),
    competition: if has_competitions { optional_column(headings, "competition") } else { none },
  }
}

fn find_column(headings: [Text], wanted: Str) -> Size fails Invalid {
  optional_column(headings, wanted)
    else fail Invalid { message: "the first line has to name a column \"{wanted}\"" }
}

fn optional_column(headings: [Text], wanted: Str) -> Size? fails Invalid {
  if headings.count(heading => heading == wanted) > 1 {
    fail Invalid { message: "two columns have the same name, \"{wanted}\"" }
  }

  headings.find_where(heading => heading == wanted)
}

fn Columns.check_count(self, cells: [Text], line: Size) fails Invalid {
  if cells.size != @count {
    fail on_line(line, "a row has a different number of cells than the header")
  }
}

fn Columns.parse(self, cells: [Text], line: Size) -> CardRow fails Invalid {
  CardRow {
    date: parse_date(cells[@date], line),
    player: cells[@player],
    course: cells[@course].trim(),
    scores: parse_scores(cells[@scores], line),
    competition: if @competition is some(at) and not is_blank_name(cells[at]) {
      cells[at]
    } else {
      none
    },
  }
}

fn parse_date(cell: Str, line: Size) -> Date fails Invalid {
  Date.read(cell.trim()) else fail on_line(line, "date: must be a date, such as 2026-01-02")
}

fn parse_scores(cell: Str, line: Size) -> List<Score> fails Invalid {
  cell.words().map(word => {
    parse_score(word) else fail on_line(line, "\"{word}\" isn't a score from 1 to 999, x or -")
  })
}

fn parse_score(word: Str) -> Score? {
  match word {
    "x" | "X" => :picked_up
    "-" => :not_played
    else => :strokes(try Strokes.of(try word.parse_digits(10)))
  }
}

fn on_line(line: Size, message: Str) -> Invalid { Invalid { message: "{message}, on line {line}" } }
