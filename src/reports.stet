// Lays out what the library works out, for people to read.
import printf { replace_control_chars }
import time { Date }
import ./handicap/average { Average }
import ./handicap/club { Club }
import ./handicap/history { History }
import ./handicap/record { Result }
import ./handicap/target { Target }
import ./handicap/tenths { Tenths }
import ./handicap/timeline { Basis, Limits, Revision }
import ./tables { Column, lay_out, left, or_none, right }

// Lists each player's handicap, with the score that would keep it on the course they last played.
pub fn list(club: Club, morning: Date) -> Text {
  columns = [
    left("Player"),
    right("Handicap"),
    right("Low"),
    right("Rounds"),
    left("Last course"),
    left("To keep it"),
  ]
  var rows = List<List<Text>>(), later_cards = 0
  for name in club.player_names() {
    history = club.history(name, morning)
    var row: List<Text> = [
      name,
      or_none(history.handicap()),
      or_none(history.recent_low()),
      "{history.rounds.size}",
    ]
    if history.rounds.last() is some(last) {
      row.push(last.card.course.name)
      row.push(target_text(target.on_course(history, last.card.course)))
    }

    rows.push(row)
    later_cards += later_card_count(club, name, history)
  }

  "Handicaps on the morning of {morning}\n\n"
    + lay_out(columns, rows)
    + later_cards_note(later_cards, morning)
}

// Shows one player's handicap, the results behind it, and the score that would keep it on each
// course.
pub fn show(club: Club, name: Str, morning: Date) -> Text {
  history = club.history(name, morning)
  player = replace_control_chars(club.player(name).name)
  var out = ""
  if history.timeline.revision_on(history.today) is some(revision) {
    out.add("{player} holds {revision.handicap} on the morning of {morning}.\n")
    out.add(
      "Revised on {revision.date()}: {basis_text(revision.basis, history.formula.percent)}.\n"
    )
    counted = if revision.basis is :results(average, _) { average.counted } else { [] }
    out.add(results_section(history, counted))
    out.add(targets_section(club, history, revision.handicap))
  } else {
    out.add("{player} has no handicap on the morning of {morning}.\n")
    out.add(
      "The first comes after {history.formula.picks[0].results.with_noun("result", "results")}.\n"
    )
    out.add(results_section(history, []))
  }

  out + later_cards_note(later_card_count(club, name, history), morning)
}

// Lists all of one player's rounds, and every handicap that they've held with the rounds behind it.
pub fn full_history(club: Club, name: Str, morning: Date) -> Text {
  history = club.history(name, morning)
  var out =
    "History of {replace_control_chars(club.player(name).name)} to the morning of {morning}\n"

  rounds = List.filled_by(history.rounds.size, position => round_cells(history, position))
  if not rounds.is_empty() { out.add("\n" + lay_out(round_columns, rounds)) }

  columns = [left("From"), right("Handicap"), left("Rounds counted"), left("How")]
  var rows = List<List<Text>>()
  for revision in history.timeline.revisions {
    how = basis_text(revision.basis, history.formula.percent) + new_cuts_text(revision)
    rows.push(["{revision.date()}", "{revision.handicap}", counted_rounds(revision.basis), how])
  }

  if not rows.is_empty() { out.add("\n" + lay_out(columns, rows)) }
  out + later_cards_note(later_card_count(club, name, history), morning)
}

// Writes rounds that were joined as 6+8.
fn round_numbers(entry: Result) -> Text { entry.rounds.map(position => "{position + 1}").join("+") }

fn counted_rounds(basis: Basis) -> Text {
  :results(average, _) = basis else return ""
  average.counted
    .sorted_by(entry => entry.completed_by())
    .map(entry => round_numbers(entry))
    .join(" ")
}

// Names the cuts that were earned on the day before a revision.
fn new_cuts_text(revision: Revision) -> Text {
  revision.exceptional
    .map(entry => "; round {round_numbers(entry)} earned a cut of {entry.earned_cut}")
    .join("")
}

fn basis_text(basis: Basis, percent: Int) -> Text {
  match basis {
    :results(average, limits) => average_text(average, percent) + brake_text(limits)
    :carried(limits) =>
      "the committee's figure, until there are enough results" + brake_text(limits)
    :committee("") => "set by the committee"
    :committee(reason) => "set by the committee ({replace_control_chars(reason)})"
  }
}

fn average_text(average: Average, percent: Int) -> Text {
  var out = "best {average.counted.size} of {average.counted.size + average.others.size}"
  if percent != 100 { out.add(" at {percent}%") }
  if average.adjustment < 0 { out.add(" less {-average.adjustment}") }
  if average.adjustment > 0 { out.add(" plus {average.adjustment}") }
  "{out} is {average.value}"
}

fn brake_text(limits: Limits) -> Text {
  brake = limits.brake else return ""
  match brake {
    :maximum => ", held to the {brake.title}"
    :soft_cap | :hard_cap => ", held by the {brake.title} above a low of {or_none(limits.low)}"
  }
}

// Each round has a line, and a result's figures are on the line of the round that completed it.
fn results_section(history: History, counted: [Result]) -> Text {
  columns = round_columns + [right("Result"), right("Cuts"), right("Counts as")]
  var rows = List<List<Text>>()
  for entry in history.record.recent {
    for position in entry.rounds[..entry.rounds.size - 1] {
      rows.push(round_cells(history, position) + ["joined"])
    }

    cuts = if entry.cuts > 0 { "{entry.cuts}" } else { "" }
    counts_as = if counted.has(entry) { "{entry.value()}" } else { "" }
    rows.push(
      round_cells(history, entry.completed_by()) + ["{entry.differential}", cuts, counts_as]
    )
  }

  for position in history.record.waiting.rounds {
    rows.push(round_cells(history, position) + ["waiting"])
  }

  if rows.is_empty() { return "" }
  "\n" + lay_out(columns, rows)
}

const round_columns: List<Column> = [
  right("Round"),
  left("Date"),
  left("Course"),
  right("Holes"),
  right("Held"),
  right("Adjusted"),
  right("Conditions").optional(),
  right("Differential"),
]

// Rounds are numbered from 1.
fn round_cells(history: History, position: Size) -> List<Text> {
  round = history.rounds[position]
  [
    "{position + 1}",
    "{round.card.date}",
    round.card.course.name,
    "{round.holes_played}",
    or_none(round.held),
    "{round.adjusted_score}",
    adjustment_text(round.adjustment),
    "{round.differential}",
  ]
}

fn adjustment_text(adjustment: Int) -> Text {
  if adjustment == 0 { "" } else if adjustment > 0 { "+{adjustment}" } else { "{adjustment}" }
}

fn targets_section(club: Club, history: History, held: Tenths) -> Text {
  columns = [left("Course"), right("Par"), right("Playing handicap"), left("To keep it")]
  var rows = List<List<Text>>()
  for course in club.course_list() {
    playing_handicap = course.playing_handicap(held, club.formula.standard_slope)
    rows.push([
      course.name,
      "{course.par()}",
      "{playing_handicap}",
      target_text(target.on_course(history, course)),
    ])
  }

  "\n" + lay_out(columns, rows)
}

fn target_text(needed: Target) -> Text {
  match needed {
    :at_most(score) => "{score} or better"
    :any_score => "any score"
    :out_of_reach => "no score is low enough"
    :set_by_committee => "set by the committee"
    :no_handicap => "no handicap yet"
  }
}

fn later_card_count(club: Club, name: Str, history: History) -> Int {
  club.player(name).cards.size - history.rounds.size
}

// Without this, a card that was just entered, or has a mistyped year, would seem to have been lost.
fn later_cards_note(count: Int, morning: Date) -> Text {
  if count == 0 { return "" }
  "\nNot counted yet: {count.with_noun("card", "cards")} dated {morning} or later.\n"
}
