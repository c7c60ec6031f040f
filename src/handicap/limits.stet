// The brakes on a rising handicap.
import ./formula { Formula }
import ./rules
import ./tenths { Tenths, scaled }

pub table Brake | title: Str {
  soft_cap      | "soft cap"
  hard_cap      | "hard cap"
  maximum       | "maximum"
}

// `brake` is the last one that lowered the handicap.
pub data Limited { handicap: Tenths, brake: Brake? = none }

fn Limited.lower_to(edit self, ceiling: Tenths, brake: Brake) {
  if @handicap > ceiling { self = Limited { handicap: ceiling, brake } }
}

// `low` is the recent low, or none if no morning counts toward it, as for a first handicap.
pub fn apply(proposed: Tenths, low: Tenths?, formula: Formula) -> Limited {
  claim result.handicap.units == rules.braked(proposed.units, low?.units, formula)
  claim result.handicap <= formula.maximum
  claim if low is some(lowest) { result.handicap <= lowest + formula.hard_cap }

  // A brake never raises a handicap, and leaves a fall or a small rise alone.
  claim result.handicap <= proposed
  claim result.handicap >= min(proposed, formula.maximum)
    or (low is some(lowest) and result.handicap >= lowest + min(formula.soft_cap, formula.hard_cap))

  var limited = Limited { handicap: proposed }
  if low is some(lowest) {
    threshold = lowest + formula.soft_cap
    if proposed > threshold {
      limited.lower_to(
        threshold + scaled(proposed - threshold, formula.soft_percent, 100),
        :soft_cap,
      )
    }

    limited.lower_to(lowest + formula.hard_cap, :hard_cap)
  }

  limited.lower_to(formula.maximum, :maximum)
  limited
}
