// The numbers that a club chooses. The defaults follow the World Handicap System, except that its
// `low_after` is 20.
import ./course { Slope }
import ./rules
import ./tenths { Tenths }

// These ranges are far wider than any real club needs. They keep the arithmetic from overflowing.
pub type Handicap = Tenths where -200 <= it <= 200
pub type Margin = Tenths where 0 <= it <= 200
pub type HoleCap = Int where 0 <= it <= 999
pub type Days = Int where 1 <= it <= 4_000_000  // More than the whole calendar.
pub type Percent = Int where 0 <= it <= 100

pub type Count = Int where it >= 1
pub type CountFromZero = Int where it >= 0

// With at least `results` recent results, the `best` are averaged, and `adjustment` is added.
pub data Pick { results: Count, best: Count, adjustment: Handicap = 0.0 }
  where best <= results, "a pick can't take more results than there are"

const usual_picks: List<Pick> = [
  Pick { results: 3, best: 1, adjustment: -2.0 },
  Pick { results: 4, best: 1, adjustment: -1.0 },
  Pick { results: 5, best: 1 },
  Pick { results: 6, best: 2, adjustment: -1.0 },
  Pick { results: 7, best: 2 },
  Pick { results: 9, best: 3 },
  Pick { results: 12, best: 4 },
  Pick { results: 15, best: 5 },
  Pick { results: 17, best: 6 },
  Pick { results: 19, best: 7 },
  Pick { results: 20, best: 8 },
]

// A result that beats the handicap by at least `margin` takes `cut` off every recent result.
pub data Cut { margin: Margin, cut: Margin }

pub data Formula {
  // The slope of a course of ordinary difficulty.
  standard_slope: Slope = 113,
  // A hole counts for no more than its par, the strokes given there, and this many more.
  hole_cap: HoleCap = 2,
  // The highest handicap. The holes of a player who has none yet are capped as if they held it.
  maximum: Handicap = 54.0,
  // How many of a player's latest results are looked at.
  recent: Count = 20,
  picks: List<Pick> = usual_picks,
  // The share of the average that's kept.
  percent: Percent = 100,
  cuts: List<Cut> = [Cut { margin: 7.0, cut: 1.0 }, Cut { margin: 10.0, cut: 2.0 }],
  // The recent low is the lowest handicap that was held on this many mornings before a revision.
  low_days: Days = 365,
  // A morning only counts toward the low if the player had at least this many results by then.
  low_after: CountFromZero = 0,
  // Of a rise that's more than `soft_cap` above the recent low, only `soft_percent` is kept.
  soft_cap: Margin = 3.0,
  soft_percent: Percent = 50,
  // No handicap is more than this above the recent low, unless the committee sets it.
  hard_cap: Margin = 5.0,
}
  where not picks.is_empty(), "a formula needs at least one pick",
    picks.all(pick => pick.results <= recent), "a pick can't need more results than are recent",
    low_after <= recent, "low_after can't be more than recent",
    every i in 1..picks.size { picks[i - 1].results < picks[i].results },
    "picks have to be in rising order of their results"

// Returns none if that's too few results for a handicap.
pub fn Formula.pick_for(self, results: Int) -> read Pick? {
  claim result == rules.pick_for(self, results)

  @picks.last_where(pick => pick.results <= results)
}

// Returns the largest cut that a result qualifies for, or 0 if it isn't exceptional.
pub fn Formula.cut_for(self, differential: Tenths, held: Tenths) -> Tenths {
  claim result >= 0
  claim result.units == rules.cut_for(@cuts, held.units - differential.units)

  @cuts.filter(rule => held - differential >= rule.margin).map(rule => rule.cut).max() else 0.0
}
