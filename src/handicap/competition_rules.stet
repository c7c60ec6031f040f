// How README.md says that a competition is scored, as definitions for claims. None of this is
// built. The code is proved to agree with it, so it mustn't call the code's own arithmetic.
//
// Handicaps are Ints here, which count tenths.
import ./card { Card }
import ./competition { Competition, Format }
import ./course { Course }
import ./rules
import ./scoring { Played }
import ./tenths { nearest }

// This is `percent` of the playing handicap, rounded once.
pub spec fn allowed_strokes(
  course: Course,
  handicap: Int,
  standard_slope: Int,
  percent: Int,
) -> Int {
  require standard_slope > 0

  for_course = (course.rating.units - 10 * course.pars.sum()) * 18 * standard_slope
  nearest(
    (handicap * course.pars.size * course.slope + for_course) * percent,
    10 * 18 * standard_slope * 100,
  )
}

spec fn limited(held: Int, competition: Competition) -> Int {
  if competition.limit is some(limit) and limit.units < held { limit.units } else { held }
}

pub spec fn is_finished(card: Card) -> Bool { card.scores.all(score => score is :strokes(_)) }

pub spec fn gross(card: Card) -> Int? {
  if not is_finished(card) { return none }
  card.scores.sum(score => if score is :strokes(taken) { taken } else { 0 })
}

// Returns a hole's net in a medal, or its points in a Stableford.
pub spec fn hole_score(card: Card, strokes: Int, format: Format, hole: Int) -> Int {
  require 0 <= hole < card.scores.size

  :strokes(taken) = card.scores[hole] else return 0
  net = taken - card.course.pars[hole] - rules.strokes_given(card.course, strokes, hole)
  if format is :medal { net } else if net < 2 { 2 - net } else { 0 }
}

pub spec fn hole_scores(card: Card, strokes: Int, format: Format) -> [Int]? {
  if format is :medal and not is_finished(card) { return none }
  range_list(0, card.scores.size).map(hole => hole_score(card, strokes, format, hole))
}

// Says that `played` is what this card scores for a player who holds `held`.
pub spec fn is_scored(
  played: Played,
  card: Card,
  held: Int?,
  competition: Competition,
  standard_slope: Int,
) -> Bool {
  require standard_slope > 0

  if played.held?.units != held or played.gross != gross(card) { return false }
  handicap = held else return played.strokes is none and played.holes is none
  strokes = allowed_strokes(
    card.course,
    limited(handicap, competition),
    standard_slope,
    competition.allowance,
  )
  played.strokes == strokes and played.holes == hole_scores(card, strokes, competition.format)
}
