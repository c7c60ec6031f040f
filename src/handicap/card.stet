// A scorecard, and what it's worth to a player who holds a given handicap.
import time { Date }
import ./conditions { Adjustment }
import ./course { Course, full_round }
import ./formula { Formula }
import ./rules
import ./tenths { Tenths, scaled }
import ./timeline { Day }

pub type Strokes = Int where 1 <= it <= 999
pub type Score = strokes(Strokes) | picked_up | not_played

pub data Card { date: Date, course: Frozen<Course>, scores: List<Score> }
  where scores.size == course.pars.size, scores.any(score => score is not :not_played)

pub fn Card.day(self) -> Day { @date.day_number() }

// A card that has been scored.
pub data Round {
  card: Card,
  // The handicap that it was judged by, or none if the player had none yet.
  held: Tenths?,
  holes_played: Int,
  // The total after each hole has been capped.
  adjusted_score: Int,
  // What was allowed for the day's conditions, as entered for 18 holes.
  adjustment: Adjustment,
  // How far that total is above the rating of the holes played, on a course of standard slope.
  differential: Tenths,
}

// All that a round adds to a player's record.
pub data Worth { holes_played: Int, differential: Tenths }

pub spec fn exact_worth(worth: Worth) -> rules.Scored {
  rules.Scored { holes: worth.holes_played, differential: worth.differential.units }
}

pub fn Round.worth(self) -> Worth {
  Worth { holes_played: @holes_played, differential: @differential }
}

// Returns the most that each hole can count for. That's never less than a hole in one.
pub fn hole_caps(course: Course, held: Tenths?, formula: Formula) -> List<Int> {
  claim result.size == course.pars.size
  claim every cap in result { cap >= 1 }
  claim every hole, cap in result { cap == rules.hole_cap(course, held?.units, formula, hole) }
  claim result.sum() == rules.highest_score(course, held?.units, formula)

  playing_handicap = course.playing_handicap(held else formula.maximum, formula.standard_slope)
  List.filled_by(course.pars.size, hole => {
    max(course.pars[hole] + course.strokes_given(playing_handicap, hole) + formula.hole_cap, 1)
  })
}

fn Score.capped(self, cap: Int) -> Int {
  require cap >= 1

  claim result == rules.counts_as(self, cap)
  claim result <= cap
  claim if self is :strokes(taken) { result <= taken and (result == taken or result == cap) }

  match self {
    :strokes(strokes) => min(strokes, cap)
    :picked_up => cap
    :not_played => 0
  }
}

pub fn Card.score(self, held: Tenths?, formula: Formula, adjustment: Adjustment = 0) -> Round {
  claim result.card == self and result.held == held and result.adjustment == adjustment
  claim result.holes_played == rules.holes_played(self)
  claim result.adjusted_score == rules.adjusted_score(self, held?.units, formula)
  claim result.differential.units == rules.card_differential(self, held?.units, adjustment, formula)

  caps = hole_caps(@course, held, formula)
  var holes_played = 0, par_played = 0, adjusted_score = 0
  for hole, score in @scores {
    if score is :not_played { continue }
    holes_played += 1
    par_played += @course.pars[hole]
    adjusted_score += score.capped(caps[hole])
  }

  Round {
    card: self,
    held,
    holes_played,
    adjusted_score,
    adjustment,
    differential: differential(
      @course,
      holes_played,
      adjusted_score - par_played,
      adjustment,
      formula,
    ),
  }
}

// The rating of some of a course's holes is their par, plus their even share of the gap between the
// course's rating and its par. For all of its holes, that comes to the course's rating. The
// day's adjustment is for 18 holes, however many the course has, so each hole adds an 18th of it.
pub fn differential(
  course: Course,
  holes_played: Int,
  over_par: Int,
  adjustment: Adjustment,
  formula: Formula,
) -> Tenths {
  claim result.units == rules.differential(course, holes_played, over_par, adjustment, formula)

  // These are multiplied by the course's holes, and then by 18, so that nothing is rounded until
  // the end.
  over_rating =
    Tenths(over_par) * course.holes() - (course.rating - Tenths(course.par())) * holes_played
  over_days_rating = over_rating * full_round - Tenths(adjustment) * holes_played * course.holes()
  scaled(over_days_rating, formula.standard_slope, course.slope * course.holes() * full_round)
}
