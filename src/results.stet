// Lays out a competition's result sheet, for people to read.
import printf { replace_control_chars }
import unicode
import ./handicap/competition { Competition, Format }
import ./handicap/scoring { Played }
import ./handicap/sheet { Line, Sheet }
import ./tables { Column, lay_out, left, or_none, right }

pub fn report(sheet: Sheet) -> Text {
  if sheet.lines.is_empty() { return heading(sheet) + "No cards have been entered.\n" }

  rows = sheet.lines.map(line => line_cells(line, sheet.competition))
  heading(sheet) + lay_out(columns_of(sheet), rows)
}

fn heading(sheet: Sheet) -> Text {
  competition = sheet.competition
  format = match competition.format {
    :medal => "medal"
    :stableford => "Stableford"
  }

  name = replace_control_chars(unicode.trim(competition.name))
  "{name}: {format} on {competition.dates.map(date => "{date}").join(", ")}\n"
    + "Allowance: {competition.allowance}%. "
    + "Rounds so far: {sheet.rounds_so_far} of {competition.dates.size}.\n\n"
}

fn columns_of(sheet: Sheet) -> List<Column> {
  competition = sheet.competition
  score = match competition.format {
    :medal => "Net"
    :stableford => "Points"
  }

  var columns: List<Column> = [right("Place"), left("Player")]
  if not competition.divisions.is_empty() { columns += [right("Division"), right("Place in it")] }

  for round in 1..=sheet.rounds_so_far {
    number = if competition.dates.size > 1 { " {round}" } else { "" }
    for title in ["Held", "Strokes", "Gross", score] { columns.push(right("{title}{number}")) }
  }

  columns + [right("Total"), left("Countback"), right("New handicap")]
}

fn line_cells(line: Line, competition: Competition) -> List<Text> {
  (entrant, format) = (line.entrant, competition.format)
  (place, total): (Text, Int?) = match entrant.outcome {
    :finished(sum, _) => (or_none(line.place?.overall), sum)
    :no_handicap => ("no handicap", none)
    :no_return => ("no return", none)
  }

  var cells: List<Text> = [place, entrant.name]
  if not competition.divisions.is_empty() {
    cells += [or_none(entrant.division), or_none(line.place?.in_division)]
  }

  for round in entrant.rounds { cells += round_cells(round, format) }
  cells + [
    score_text(total, format),
    line.place?.countback?.title else "",
    or_none(entrant.new_handicap),
  ]
}

fn round_cells(round: Played?, format: Format) -> List<Text> {
  played = round else return List.filled(4, "-")
  [
    or_none(played.held),
    or_none(played.strokes),
    or_none(played.gross),
    score_text(played.score(), format),
  ]
}

// A medal's score is against par, so it has a sign.
fn score_text(score: Int?, format: Format) -> Text {
  if format is :medal and score is some(over) and over > 0 { "+{over}" } else { or_none(score) }
}
