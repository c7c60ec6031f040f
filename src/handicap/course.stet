// A rated course, and the strokes that a handicap gives on it.
import ./competition_rules
import ./rules
import ./tenths { Tenths, rounded }

pub const full_round = 18

// These ranges are far wider than any real course needs. They keep the arithmetic from overflowing.
pub type Par = Int where 1 <= it <= 9
pub type Slope = Int where 1 <= it <= 999
pub type Rating = Tenths where 1 <= it <= 200

pub type StrokeIndex = Int where 1 <= it <= full_round

// One set of tees. The rating is for the holes that are listed, so it's about 36 for nine holes.
pub data Course {
  name: Text,
  rating: Rating,
  slope: Slope,
  pars: List<Par>,
  stroke_indexes: List<StrokeIndex>,
}
  where 1 <= pars.size <= full_round, "a course needs a par for each of its 1 to 18 holes",
    stroke_indexes.size == pars.size, "a course needs a stroke index for each hole",
    are_distinct(stroke_indexes), "two holes can't have the same stroke index"

fn are_distinct(indexes: [StrokeIndex]) -> Bool {
  every i in 0..indexes.size {
    every j in 0..i { indexes[i] != indexes[j] }
  }
}

pub fn Course.holes(self) -> Int { @pars.size }

pub fn Course.par(self) -> Int { @pars.sum() }

// Returns the whole strokes that a player gets on this course, which is
// handicap × holes ÷ 18 × slope ÷ standard slope + rating - par, rounded once.
pub fn Course.playing_handicap(self, handicap: Tenths, standard_slope: Slope) -> Int {
  claim result == rules.playing_handicap(self, handicap.units, standard_slope)

  (numerator, denominator) = @unrounded_strokes(handicap, standard_slope)
  rounded(numerator, denominator)
}

// Returns `percent` of the playing handicap, which is only rounded after that.
pub fn Course.allowed_strokes(self, handicap: Tenths, standard_slope: Slope, percent: Int) -> Int {
  claim result == competition_rules.allowed_strokes(self, handicap.units, standard_slope, percent)

  (numerator, denominator) = @unrounded_strokes(handicap, standard_slope)
  rounded(numerator * percent, denominator * 100)
}

// Returns the playing handicap as a fraction.
fn Course.unrounded_strokes(self, handicap: Tenths, standard_slope: Slope) -> (Int, Int) {
  denominator = full_round * standard_slope
  for_skill = handicap.units * @holes() * @slope
  for_course = (@rating - Tenths(@par())).units * denominator
  (for_skill + for_course, 10 * denominator)
}

// Returns one hole's share of a playing handicap. Strokes are dealt out from the hardest hole on,
// and a player whose playing handicap is negative gives them back from the easiest.
pub fn Course.strokes_given(self, playing_handicap: Int, hole: Size) -> Int {
  require hole < @pars.size

  claim result == rules.strokes_given(self, playing_handicap, hole)

  easier_holes = @stroke_indexes.count(index => index > @stroke_indexes[hole])
  (playing_handicap + easier_holes).floor_div(@holes())
}
