import ./committee { Override }
import ./course { Course }
import ./formula { Cut, Handicap, Pick }
import ./samples { card_of, date, flat, flat_card, heath, override_of }

// The handicap is just the latest result, so only the brakes hold it back.
const latest_only = Formula { recent: 1, picks: [Pick { results: 1, best: 1 }], cuts: [] }

// Returns each handicap, with the test day from which it's held.
fn History.handicaps(self) -> List<(Int, Tenths)> {
  @timeline.revisions.map(revision => (revision.day - date(0).day_number(), revision.handicap))
}

test "a player with no cards has no handicap" {
  expect replay([], Overrides.new(), Formula {}, date(0)).handicap() is none
}

test "the first handicap comes on the morning after the third result" {
  cards = [flat_card(5, 16), flat_card(0, 20), flat_card(2, 18)]
  expect replay(cards, Overrides.new(), Formula {}, date(5)).handicap() is none
  expect replay(cards, Overrides.new(), Formula {}, date(6)).handicaps() == [(6, 14.0)]
}

test "both of a day's rounds are capped by that morning's handicap" {
  disaster = card_of(flat(), 1, [15] + List.filled(17, 4))
  history =
    replay([flat_card(0, 20), flat_card(1, 0), disaster], Overrides.new(), latest_only, date(2))
  expect history.rounds.map(round => round.held) == [none, 20.0, 20.0]
  expect history.rounds[2].adjusted_score == 8 + 68  // Off scratch, the cap would be 6.
  expect history.handicaps() == [(1, 20.0), (2, 4.0)]
}

test "an exceptional score is measured against that morning's handicap" {
  cards = [flat_card(0, 22), flat_card(0, 22), flat_card(0, 22), flat_card(1, 13)]

  // 13 - 1 - 1
  expect replay(cards, Overrides.new(), Formula {}, date(2)).handicaps() == [(1, 20.0), (2, 11.0)]
}

test "a partial round changes nothing until it's joined" {
  cards = [flat_card(0, 10), flat_card(1, 3, holes: 9), flat_card(8, 4, holes: 9)]
  expect replay(cards, Overrides.new(), latest_only, date(9)).handicaps() == [(1, 10.0), (9, 7.0)]
}

test "the low holds a handicap down for 365 days after it was last held" {
  // 10.0 is last held on the morning of day 1.
  cards = [flat_card(0, 10), flat_card(1, 30), flat_card(365, 30), flat_card(366, 30)]
  expect replay(cards, Overrides.new(), latest_only, date(400)).handicaps()
    == [(1, 10.0), (2, 15.0), (366, 15.0), (367, 20.0)]
}

test "a handicap that was held through years away is still the low" {
  cards = [flat_card(0, 10), flat_card(5000, 30)]
  expect replay(cards, Overrides.new(), latest_only, date(9000)).handicap() == 15.0
}

test "the first and last days of the calendar can be played" {
  first = Date { year: 0, month: 1, day: 1 }
  last = Date { year: 9999, month: 12, day: 31 }
  cards = [Card { ..flat_card(0, 10), date: first }, Card { ..flat_card(0, 2), date: last }]
  expect replay(cards, Overrides.new(), latest_only, first).handicap() is none
  expect replay(cards, Overrides.new(), latest_only, last).handicap() == 10.0
}

fn overrides_of(all: [Override]) -> Overrides {
  var overrides = Overrides.new()
  for each in all { overrides.add(each) }
  overrides
}

test "an override passes the cap, and the cap returns when it ends" {
  cards = [flat_card(0, 10), flat_card(12, 28)]
  history = replay(cards, overrides_of([override_of(10, 20, 60.0)]), latest_only, date(30))
  expect history.handicaps() == [(1, 10.0), (10, 60.0), (21, 15.0)]
  expect history.rounds[1].held == 60.0
}

test "a handicap that the committee cut becomes the low" {
  history =
    replay([flat_card(0, 20)], overrides_of([override_of(10, 10, 8.0)]), latest_only, date(30))
  expect history.handicaps() == [(1, 20.0), (10, 8.0), (11, 13.0)]
}

fn reset_of(first: Int, last: Int, handicap: Handicap) -> Override {
  Override { ..override_of(first, last, handicap), resets_low: true }
}

test "a later override doesn't bring back a low that was reset" {
  overrides = overrides_of([override_of(20, 20, 40.0), reset_of(10, 10, 22.0)])
  history = replay([flat_card(0, 10), flat_card(10, 30)], overrides, latest_only, date(30))
  expect history.handicaps() == [(1, 10.0), (10, 22.0), (11, 27.0), (20, 40.0), (21, 27.0)]
}

test "the latest reset to have started counts, in whatever order they're listed" {
  resets = [reset_of(10, 19, 20.0), reset_of(20, 29, 30.0), reset_of(30, 999, 25.0)]
  overrides = overrides_of(each(resets, resets.reversed()))
  lows = [9, 10, 19, 20, 29, 30].map(
    day => replay([flat_card(0, 10)], overrides, latest_only, date(day)).recent_low()
  )
  expect lows == [10.0, 20.0, 20.0, 30.0, 30.0, 25.0]
}

fn lows_on(days: [Int], cards: [Card], overrides: [Override], low_after: Size) -> List<Tenths?> {
  formula = Formula { low_after }
  days.map(day => replay(cards, overrides_of(overrides), formula, date(day)).recent_low())
}

test "the committee's figure counts toward the low from the morning after enough results" {
  // Her second result takes two rounds. No handicap is revised on the morning after it.
  cards = [flat_card(1, 20), flat_card(2, 10, holes: 9), flat_card(4, 10, holes: 9)]
  set = override_of(0, each(0, 99), 18.0)
  expect lows_on([0, 2, 3, 4, 5, 50], cards, [set], 2) == [none, none, none, none, 18.0, 18.0]
}

test "a morning needs both enough results and no reset since" {
  cards = [flat_card(5, 20), flat_card(25, 20)]
  overrides = [reset_of(0, 9, 10.0), override_of(10, 19, 20.0), reset_of(20, 29, 30.0)]
  expect lows_on([5, 6, 19, 20], cards, overrides, 1) == [none, 10.0, 10.0, 30.0]
  expect lows_on([19, 20, 25, 26], cards, overrides, 2) == [none, none, none, 30.0]
}

test "while no morning counts, only the maximum brakes a rise" {
  formula = Formula { ..latest_only, recent: 20, low_after: 20, maximum: 40.0 }
  history = replay([flat_card(0, 45)], overrides_of([override_of(2, 2, 5.0)]), formula, date(3))
  expect history.handicaps() == [(1, 40.0), (2, 5.0), (3, 40.0)]
}

test "an override wins on the morning after a round, and one can follow another" {
  overrides = overrides_of([override_of(6, none, 7.0), override_of(1, 5, 9.0)])
  history = replay([flat_card(0, 20), flat_card(8, 2)], overrides, latest_only, date(9000))
  expect history.handicaps() == [(1, 9.0), (6, 7.0)]
}

test "an override that fixes the handicap where it was is still a revision" {
  history =
    replay([flat_card(0, 20)], overrides_of([override_of(5, none, 20.0)]), latest_only, date(9))
  expect history.handicaps() == [(1, 20.0), (5, 20.0)]
}

test "an override that hasn't started changes nothing" {
  history =
    replay([flat_card(0, 20)], overrides_of([override_of(10, 20, 8.0)]), latest_only, date(9))
  expect history.handicaps() == [(1, 20.0)]
}

test "a starting handicap carries on until there are enough results" {
  cards = [flat_card(3, 20), flat_card(4, 19), flat_card(5, 21)]
  history = replay(cards, overrides_of([override_of(0, 0, 18.0)]), Formula {}, date(9))
  expect history.handicaps() == [(0, 18.0), (1, 18.0), (6, 17.0)]
  expect history.timeline.revisions[1].basis is :carried(_)
}

test "good rounds under a generous override don't pile up cuts" {
  cards = List.filled_by(20, day => flat_card(day, 12))
  history = replay(cards, overrides_of([override_of(0, 29, 28.0)]), Formula {}, date(30))
  expect history.handicaps() == [(0, 28.0), (30, 12.0)]
}

test "good rounds off a generous starting handicap don't pile up cuts" {
  cards = List.filled_by(3, week => flat_card(1 + 7 * week, 12))
  history = replay(cards, overrides_of([override_of(0, 0, 28.0)]), Formula {}, date(30))

  // The best of three results, less 2.0.
  expect history.handicaps() == [(0, 28.0), (1, 28.0), (16, 10.0)]
}

test "the ends of every range can be replayed together" {
  course = Course {
    ..flat(),
    rating: each(1.0, 200.0),
    slope: each(1, 999),
    pars: List.filled(18, each(1, 9)),
  }

  formula = Formula {
    standard_slope: each(1, 999),
    hole_cap: 999,
    maximum: 200.0,
    low_days: 4_000_000,
    cuts: [Cut { margin: 0.0, cut: 200.0 }],
  }

  cards = List.filled_by(
    50,
    day => card_of(course, day, List.filled(18, if day % 25 < 20 { 1 } else { 999 })),
  )
  history = replay(cards, overrides_of([override_of(0, 0, each(-200.0, 200.0))]), formula, date(50))
  expect history.handicap() is some(held) and held <= 200.0
}

test "only the cards from an entry's course and day get its adjustment" {
  var conditions = Conditions.new()
  conditions.add(flat(), date(1), 2)
  on_heath = Card { ..flat_card(1, 18), course: Frozen.of(heath()) }
  cards = [flat_card(2, 13), flat_card(1, 13), on_heath, flat_card(1, 13), flat_card(0, 13)]
  rounds = replay(cards, Overrides.new(), Formula {}, date(3), conditions).rounds
  expect rounds.map(round => round.adjustment) == [0, 2, 0, 2, 0]
  expect rounds.map(round => round.differential) == [13.0, 11.0, 16.5, 11.0, 13.0]
}
