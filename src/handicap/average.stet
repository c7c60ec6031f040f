// Picks a player's best recent results, and averages them.
part proofs/average

import ./formula { Formula }
import ./record { Result, exact_result, exact_value }
import ./rules
import ./tenths { Tenths, nearest, scaled }

// Both lists have the best result first.
pub data Average {
  counted: List<Result>,
  others: List<Result>,
  adjustment: Tenths,
  // The handicap that the counted results give, before any limit.
  value: Tenths,
}

// Says that it sorts just these results into those that count and those that don't, and that its
// figures come from the ones that count.
pub spec fn Average.is_of(self, recent: [rules.Result], formula: Formula) -> Bool {
  pick = rules.pick_for(formula, recent.size) else return false
  share = nearest(@counted.sum(exact_value) * formula.percent, 100 * pick.best)
  is_permutation((@counted + @others).map(exact_result), recent)
    and @counted.size == pick.best
    and @adjustment == pick.adjustment
    and @value.units == share + pick.adjustment.units
    and every best in @counted {
      every other in @others { exact_value(best) <= exact_value(other) }
    }
}

// `recent` has the oldest result first. Returns none if there are too few.
pub fn of_best(recent: [Result], formula: Formula) -> Average? {
  claim result?.value.units == rules.average_of_best(recent.map(exact_value), formula)
  claim if result is some(average) { average.is_of(recent.map(exact_result), formula) }
  claim (result is none) == formula.picks.all(pick => pick.results > recent.size)

  pick = try formula.pick_for(recent.size)

  // The sort is stable, so of two equal results, it's the newer that counts.
  var counted = recent.reversed()
  counted.sort_by(entry => entry.value())
  others = counted.split_off(pick.best)

  proof best_are_lowest(recent, counted, others)
  proof permutation_map(counted + others, recent, exact_result)

  total = counted.sum(entry => entry.value())
  prove total.units == counted.sum(exact_value)
  prove total.units == rules.best_total(recent.map(exact_value), pick.best)
  value = scaled(total, formula.percent, 100 * pick.best) + pick.adjustment
  Average { counted, others, adjustment: pick.adjustment, value }
}
