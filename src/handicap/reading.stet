// Reads a club from JSON, and its cards from CSV. README.md describes both.
import csv
import json { Json }
import time { Date }
import ./card { Score, Strokes }
import ./club { Club }
import ./committee { Override }
import ./course { Course }
import ./formula { Formula, Handicap }

// Says what's wrong with the text, and where.
pub data Invalid { message: Text }

data ClubFile {
  formula: Formula = Formula {},
  courses: List<Course>,
  overrides: List<OverrideEntry> = [],
}

data OverrideEntry {
  player: Text,
  from: Date,
  until: Date? = none,
  handicap: Handicap,
  reason: Text = "",
}

ClubFile is Json

data CardRow { date: Date, player: Text, course: Text, scores: Text }
CardRow is csv.Csv

// An unknown name is refused, since a misspelled part of the formula would silently get its
// default.
pub fn read_club(text: Str) -> Club fails Invalid {
  file = json.decode_strict<ClubFile>(text) catch e { fail Invalid { message: "{e}" } }
  club_from(file) catch e { fail Invalid { message: "{e}" } }
}

fn club_from(file: ClubFile) -> Club {
  var club = Club.new(file.formula)
  for course in file.courses { club.add_course(course) }
  for entry in file.overrides {
    added = Override {
      from: entry.from,
      until: entry.until,
      handicap: entry.handicap,
      reason: entry.reason,
    }

    club.add_override(entry.player, added)
  }

  club
}

// Returns the club with these cards added. One bad row refuses them all, because leaving a round
// out would change every handicap after it.
pub fn with_cards(take club: Club, text: Str) -> Club fails Invalid {
  add_cards(edit club, text) catch e {
    fail match e {
      Invalid(invalid) => invalid
      csv.ParseError(error) => Invalid { message: "{error}" }
      csv.RecordError(error) => Invalid { message: "{error}" }
    }
  }

  club
}

fn add_cards(edit club: Club, text: Str) {
  var rows = csv.named_reader(text, ',')
  rows.rename_columns(name => name.trim().lower_ascii())
  for column in csv.column_names<CardRow>() {
    if not rows.names.has(column) {
      fail Invalid { message: "the first line has to name a column \"{column}\"" }
    }
  }

  while rows.next() {
    row = rows.decode<CardRow>(csv.RecordOptions { trim_cells: true })
    var scores = List<Score>()
    for word in row.scores.words() {
      scores.push(
        parse_score(word)
          else fail on_line(rows.line, "\"{word}\" isn't a score from 1 to 999, x or -")
      )
    }

    club.add_card(row.player, row.date, row.course, scores) catch e {
      fail on_line(rows.line, "{e}")
    }
  }
}

fn on_line(line: Size, message: Str) -> Invalid { Invalid { message: "{message}, on line {line}" } }

fn parse_score(word: Str) -> Score? {
  match word {
    "x" | "X" => :picked_up
    "-" => :not_played
    else => :strokes(try Strokes.of(try word.parse_digits(10)))
  }
}
