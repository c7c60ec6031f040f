// What would be unfair to a golfer, however the formula works, tried on made-up seasons.
import sim
import ./card { Card, Score, Strokes, hole_caps }
import ./committee { Override, Overrides }
import ./course { Course }
import ./formula { Formula, Handicap, HoleCap }
import ./samples { date, flat_card, override_of }
import ./seasons { Season, courses, season_days, season_from }
import ./target
import ./tenths { Tenths }

// Returns the next morning's handicap, after a card on `day` whose holes are within their caps and
// add up to `score`. A hole whose cap is too high to write down is picked up.
fn after_scoring(season: Season, day: Int, course: Course, score: Int) -> Tenths? {
  var scores = List<Score>(), spare = score - course.holes()
  for cap in hole_caps(course, season.on(day).handicap(), season.formula) {
    extra = min(spare, cap - 1)
    scores.push(
      if extra == cap - 1 and cap > 999 { :picked_up } else { :strokes(Strokes(1 + extra)) }
    )
    spare -= extra
  }

  expect spare == 0
  earlier = season.cards.filter(card => card.date < date(day))
  played = Card { date: date(day), course: Frozen.of(course), scores }
  Season { ..season, cards: earlier + [played] }.on(day + 1).handicap()
}

type TestDay = Int where 0 <= it <= season_days
type CourseNumber = Int where 0 <= it <= 2

test "a real card at the target keeps the handicap, and one stroke more doesn't" (
  seed: u32,
  day: TestDay,
  number: CourseNumber,
) {
  check_target(season_from(seed), day, courses()[number])
}

test "a target is just as exact whatever the hole cap" (
  seed: u32,
  day: TestDay,
  number: CourseNumber,
  hole_cap: HoleCap,
) {
  var season = season_from(seed)
  season.formula.hole_cap = hole_cap
  check_target(season, day, courses()[number])
}

fn check_target(season: Season, day: Int, course: Course) {
  history = season.on(day)
  held = history.handicap() else return
  worst = hole_caps(course, held, season.formula).sum()
  highest_kept = match target.on_course(history, course) {
    :at_most(score) => score
    :any_score => worst
    :out_of_reach => course.holes() - 1
    :set_by_committee => return
    :no_handicap => panic("the player has one")
  }

  for score in [course.holes(), highest_kept, highest_kept + 1, worst] {
    if score < course.holes() or score > worst { continue }
    tomorrow = after_scoring(season, day, course, score) else panic("a handicap is never lost")
    expect (tomorrow <= held) == (score <= highest_kept)
  }
}

test "a better score never gives a higher handicap next morning" (
  seed: u32,
  day: TestDay,
  number: CourseNumber,
) {
  season = season_from(seed)
  course = courses()[number]
  worst = hole_caps(course, season.on(day).handicap(), season.formula).sum()
  score = course.holes() + Sim.below(worst - course.holes() + 1)
  better =
    after_scoring(season, day, course, max(score - 1 - Sim.below(9), course.holes())) else return
  expect after_scoring(season, day, course, score) is some(worse) and better <= worse
}

test "later golf never rewrites an earlier handicap" (seed: u32, day: TestDay) {
  season = season_from(seed)
  then = season.on(day)
  now = season.on(season_days)
  expect now.timeline.revisions.filter(revision => revision.day <= then.today)
    == then.timeline.revisions
}

test "no entry changes a handicap or an adjusted score on or before its date" (
  seed: u32,
  day: TestDay,
) {
  season = season_from(seed)
  without = Season { ..season, entries: season.entries.filter(entry => entry.day < day) }
  histories = [season, without].map(each => each.on(season_days))
  revisions = histories.map(
    history => history.timeline.revisions.filter(revision => revision.date() <= date(day))
  )
  expect revisions[0] == revisions[1]

  scores = histories.map(history => {
    history.rounds
      .filter(round => round.card.date <= date(day))
      .map(round => (round.held, round.adjusted_score))
  })

  expect scores[0] == scores[1]
}

test "resetting the low changes nothing before its first day" (seed: u32) {
  season = season_from(seed)
  last = season.overrides.all.last() else return
  var flipped = Overrides.new()
  for each in season.overrides.all {
    flipped.add(Override { ..each, resets_low: each.resets_low != (each == last) })
  }

  earlier = [season, Season { ..season, overrides: flipped }].map(each => {
    each.on(season_days).timeline.revisions.filter(revision => revision.day <= last.first_day())
  })

  expect earlier[0] == earlier[1]
}

type Few = Int where 0 <= it <= 5
type OverPar = Int where 0 <= it <= 18

// Each of `figures` is an override: the days before it, how many more it lasts, and its handicap.
test "whatever the committee sets, a golfer who always plays the same is never cut" (
  over_par: OverPar,
  days_apart: Few,
  figures: List<(Few, Few, Handicap)>,
) {
  var overrides = Overrides.new(), next_day = 0
  for (gap, more_days, handicap) in figures {
    overrides.add(override_of(next_day + gap, next_day + gap + more_days, handicap))
    next_day += gap + more_days + 1
  }

  // No hole is capped, so every round is worth the same.
  formula = Formula { hole_cap: 999 }
  cards = List.filled_by(20, at => flat_card(5 + at * days_apart, over_par))
  record = Season { formula, cards, overrides }.on(101).record
  expect record.recent.map(entry => entry.value()) == List.filled(20, Tenths(over_par))
}

test "every round is in just one result, or is waiting for one" (seed: u32) {
  var season = season_from(seed)
  season.formula.recent = 1000
  record = season.on(season_days).record
  used = record.recent.flat_map(entry => entry.rounds) + record.waiting.rounds
  expect used.sorted() == List.filled_by(season.cards.size, position => position)
}
