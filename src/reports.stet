// Lays out what the library works out, for people to read.
import time { Date }
import unicode { format_table }
import ./handicap/club { Club }
import ./handicap/history { History }
import ./handicap/target { Target }
import ./handicap/tenths { Tenths }

// Lists each player's handicap, with the score that would keep it on the course they last played.
pub fn list(club: Club, morning: Date) -> Text {
  var rows: List<List<Text>> = [
    ["Player", "Handicap", "Low", "Rounds", "Last course", "To keep it"],
  ]
  var later_cards = 0
  for name in club.player_names() {
    history = club.history(name, morning)
    var row: List<Text> = [
      name,
      or_none(history.handicap()),
      or_none(history.recent_low()),
      "{history.rounds.size}",
    ]
    if history.rounds.last() is some(last) {
      row.push(last.card.course.name)
      row.push(target_text(target.on_course(history, last.card.course)))
    }

    rows.push(row)
    later_cards += later_card_count(club, name, history)
  }

  "Handicaps on the morning of {morning}\n\n"
    + format_table(rows, [:left, :right, :right, :right])
    + later_cards_note(later_cards, morning)
}

fn or_none(handicap: Tenths?) -> Text { handicap.map(value => "{value}") else "none" }

fn target_text(needed: Target) -> Text {
  match needed {
    :at_most(score) => "{score} or better"
    :any_score => "any score"
    :out_of_reach => "no score is low enough"
    :set_by_committee => "set by the committee"
    :no_handicap => "no handicap yet"
  }
}

fn later_card_count(club: Club, name: Str, history: History) -> Int {
  club.player(name).cards.size - history.rounds.size
}

// Without this, a card that was just entered, or has a mistyped year, would seem to have been lost.
fn later_cards_note(count: Int, morning: Date) -> Text {
  if count == 0 { return "" }
  "\nNot counted yet: {count.with_noun("card", "cards")} dated {morning} or later.\n"
}
