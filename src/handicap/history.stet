// Replays one player's cards, a day at a time, into the handicaps that they held.
import time { Date }
import ./average
import ./card { Card, Round }
import ./formula { Formula }
import ./limits
import ./record { Record }
import ./tenths { Tenths }
import ./timeline { Day, Limits, Revision, Timeline }

// All that had happened to a player by the morning of `today`.
pub type History {
  pub readonly formula: Formula,
  pub readonly today: Day,
  pub readonly timeline: Timeline,
  // In the order that they were played.
  pub readonly rounds: List<Round>,
  pub readonly record: Record,
}
  claim every revision in @timeline.revisions { revision.day <= @today }
  // Every round was judged by the handicap that was held on the morning of its day.
  claim every round in @rounds {
    round.card.day() < @today and round.held == @timeline.held_on(round.card.day())
  }
  // No handicap is more than the cap above one that was held recently.
  claim every day: Day {
    if day <= @today and @timeline.held_on(day) is some(held) {
      every earlier: Day {
        if day - @formula.low_days <= earlier < day and @timeline.held_on(earlier) is some(before) {
          held <= before + @formula.hard_cap
        }
      }
    }
  }

const before_the_calendar: Day = Date { year: 0, month: 1, day: 1 }.day_number() - 1

// Replays the cards that are dated before `morning`. They can be in any order, except that those of
// one day are taken to have been played in the order given.
pub fn replay(cards: [Card], formula: Formula, morning: Date) -> History {
  claim result.formula == formula and result.today == morning.day_number()

  var history = History {
    formula,
    today: before_the_calendar,
    timeline: Timeline.new(),
    rounds: [],
    record: Record.new(),
  }

  played = cards.filter(card => card.day() < morning.day_number()).sorted_by(card => card.day())
  for days_cards in played.chunks_by(card => card.day()) {
    history.wait_until(days_cards[0].day())
    history.play_day(days_cards)
  }

  history.wait_until(morning.day_number())
  history
}

// Returns this morning's handicap.
pub fn History.handicap(self) -> Tenths? { @timeline.held_on(@today) }

// Returns the low that would limit a revision tomorrow morning.
pub fn History.recent_low(self) -> Tenths? {
  @timeline.lowest(@today + 1 - @formula.low_days, @today)
}

// Moves on to the morning of `day`, with no golf played.
fn History.wait_until(edit self, day: Day) {
  require day >= @today

  prove every later: Day {
    if later >= @today { @timeline.held_on(later) == @timeline.held_on(@today) }
  }

  @today = day
}

// Scores today's cards, and moves on to tomorrow morning.
fn History.play_day(edit self, cards: [Card]) {
  proved require every card in cards { card.day() == @today }

  held = @handicap()
  rounds = cards.map(card => card.score(held, @formula))
  has_new_result = @record.add_day(rounds, held, @formula)
  revision = @tomorrows_revision(@record, has_new_result)

  if revision is some(due) { @timeline.add(due) }
  @rounds.extend(rounds)
  @today += 1
}

// Returns the revision that's due tomorrow morning, if today's play leaves this record.
fn History.tomorrows_revision(self, record: Record, has_new_result: Bool) -> Revision? {
  if not has_new_result { return none }

  best = try average.of_best(record.recent, @formula)
  low = @recent_low()
  limited = limits.apply(best.value, low, @formula)
  Revision {
    day: @today + 1,
    handicap: limited.handicap,
    basis: :results(best, Limits { low, brake: limited.brake }),
  }
}
