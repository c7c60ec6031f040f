// Makes up a club's formula and one player's season from a seed. The seasons are long and the
// formulas' windows short, so that results drop out, lows expire and every brake gets used.
import random { Rng }
import ./card { Card, Score }
import ./committee { Override, Overrides }
import ./conditions { Adjustment, Conditions }
import ./course { Course }
import ./formula { Cut, Formula, Pick }
import ./history { History, replay }
import ./samples { date, flat, heath, meadow, override_of }
import ./tenths { Tenths }

// Every card is dated before this test day.
pub const season_days = 90

// The conditions on a course, on a test day.
pub data Entry { course: Course, day: Int, adjustment: Adjustment }

pub data Season {
  formula: Formula,
  cards: List<Card>,
  overrides: Overrides,
  entries: List<Entry> = [],
}

pub fn Season.on(self, day: Int) -> History {
  var conditions = Conditions.new()
  for entry in @entries {
    conditions.add(entry.course, date(entry.day), entry.adjustment) catch _ {
      panic("a repeated entry")
    }
  }

  replay(@cards, @overrides, @formula, date(day), conditions)
}

pub fn season_from(seed: u32) -> Season {
  var rng = random.new(seed)
  formula = if rng.below(3) == 0 { Formula {} } else { some_formula(edit rng) }

  // The player's form changes once, for better or worse.
  (early_form, late_form) = (rng.below(9), rng.below(9))
  var cards = List<Card>()
  for _ in 0..rng.below(60) {
    day = rng.below(season_days)
    cards.push(some_card(edit rng, day, if day < season_days / 2 { early_form } else { late_form }))
  }

  var overrides = Overrides.new(), first = rng.below(2 * season_days)
  while first <= season_days {
    last = first + rng.below(12)
    plain = override_of(first, last, Tenths.units(rng.below(700) - 100))
    overrides.add(Override { ..plain, resets_low: rng.below(2) == 0 })
    first = last + 1 + rng.below(2) * rng.below(season_days)
  }

  Season { formula, cards, overrides, entries: some_entries(edit rng, courses(), season_days) }
}

// Makes entries for none, a third or two thirds of the courses' days, in no order.
pub fn some_entries(edit rng: Rng, tees: [Course], last_day: Int) -> List<Entry> {
  thirds = rng.below(3)
  var entries = List<Entry>()
  for course in tees {
    for day in 0..=last_day {
      if rng.below(3) < thirds {
        entries.push(Entry { course, day, adjustment: rng.below(5) - 1 })
      }
    }
  }

  rng.shuffle(edit entries)
  entries
}

fn some_formula(edit rng: Rng) -> Formula {
  recent = 3 + rng.below(6)
  Formula {
    standard_slope: 110 + rng.below(10),
    hole_cap: rng.below(4),
    maximum: Tenths.units(200 + rng.below(400)),
    recent,
    picks: [
      Pick { results: 1 + rng.below(2), best: 1, adjustment: Tenths.units(rng.below(30) - 20) },
      Pick { results: recent, best: 1 + rng.below(recent) },
    ],
    percent: 90 + rng.below(11),
    cuts: List.filled_by(rng.below(3), _ => Cut {
      margin: Tenths.units(rng.below(90)),
      cut: Tenths.units(rng.below(25)),
    }),
    low_days: 1 + rng.below(30),
    low_after: rng.below(2) * rng.below(recent + 1),
    soft_cap: Tenths.units(rng.below(40)),
    soft_percent: rng.below(101),
    hard_cap: Tenths.units(rng.below(60)),
  }
}

pub fn courses() -> List<Course> { [flat(), heath(), meadow()] }

// A higher `form` gives higher scores.
fn some_card(edit rng: Rng, day: Int, form: Size) -> Card {
  course = courses()[rng.below(3)]
  is_partial = rng.below(4) == 0
  var scores = List<Score>()
  for hole, par in course.pars {
    scores.push(
      if is_partial and hole != 4 and rng.below(2) == 0 {
        :not_played
      } else if rng.below(30) == 0 {
        :picked_up
      } else {
        :strokes(par - 1 + rng.below(form + 1))
      }
    )
  }

  Card { date: date(day), course: Frozen.of(course), scores }
}
