// Whole tenths of a stroke, and the one rule by which everything is rounded.

pub type Tenths = Decimal(1)

// Divides, and rounds to the nearest whole number. A half goes to the higher number, so 2.5 becomes
// 3 and -2.5 becomes -2. Unlike rounding away from 0, this treats a player who is better than
// scratch like any other.
pub fn rounded(numerator: Int, denominator: Int) -> Int {
  require denominator > 0

  claim is_rounded(result, numerator, denominator)
  claim result == nearest(numerator, denominator)

  (2 * numerator + denominator).floor_div(2 * denominator)
}

// Says that the exact quotient is at least `whole` - 1/2, and below `whole` + 1/2.
pub spec fn is_rounded(whole: Int, numerator: Int, denominator: Int) -> Bool {
  (2 * whole - 1) * denominator <= 2 * numerator < (2 * whole + 1) * denominator
}

// The rounding rule for claims, whose numbers have no limit. Only one number meets `is_rounded`.
pub spec fn nearest(numerator: Int, denominator: Int) -> Int {
  require denominator > 0

  claim is_rounded(result, numerator, denominator)

  below = numerator.floor_div(denominator)
  if 2 * numerator.floor_mod(denominator) >= denominator { below + 1 } else { below }
}

// Returns `amount` × `numerator` ÷ `denominator`, rounded to a tenth.
pub fn scaled(amount: Tenths, numerator: Int, denominator: Int) -> Tenths {
  require denominator > 0

  claim is_rounded(result.units, amount.units * numerator, denominator)
  claim result.units == nearest(amount.units * numerator, denominator)

  Tenths.units(rounded(amount.units * numerator, denominator))
}
