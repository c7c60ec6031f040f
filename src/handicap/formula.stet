// The numbers that a club chooses. The defaults follow the World Handicap System.
import ./course { Slope }
import ./tenths { Tenths }

// These ranges are far wider than any real club needs. They keep the arithmetic from overflowing.
pub type Handicap = Tenths where -200 <= it <= 200
pub type HoleCap = Int where 0 <= it <= 999

pub data Formula {
  // The slope of a course of ordinary difficulty.
  standard_slope: Slope = 113,
  // A hole counts for no more than its par, the strokes given there, and this many more.
  hole_cap: HoleCap = 2,
  // The highest handicap. The holes of a player who has none yet are capped as if they held it.
  maximum: Handicap = 54.0,
}
