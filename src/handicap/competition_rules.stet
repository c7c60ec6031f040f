// How README.md says that a competition is scored, as definitions for claims. None of this is
// built. The code is proved to agree with it, so it mustn't call the code's own arithmetic.
//
// Handicaps are Ints here, which count tenths.
import ./card { Card }
import ./competition { Competition, Format }
import ./course { Course }
import ./ranking { Step }
import ./rules
import ./scoring { Played }
import ./tenths { nearest }

// This is `percent` of the playing handicap, rounded once.
pub spec fn allowed_strokes(
  course: Course,
  handicap: Int,
  standard_slope: Int,
  percent: Int,
) -> Int {
  require standard_slope > 0

  for_course = (course.rating.units - 10 * course.pars.sum()) * 18 * standard_slope
  nearest(
    (handicap * course.pars.size * course.slope + for_course) * percent,
    10 * 18 * standard_slope * 100,
  )
}

spec fn limited(held: Int, competition: Competition) -> Int {
  if competition.limit is some(limit) and limit.units < held { limit.units } else { held }
}

pub spec fn is_finished(card: Card) -> Bool { card.scores.all(score => score is :strokes(_)) }

pub spec fn gross(card: Card) -> Int? {
  if not is_finished(card) { return none }
  card.scores.sum(score => if score is :strokes(taken) { taken } else { 0 })
}

// Returns a hole's net in a medal, or its points in a Stableford.
pub spec fn hole_score(card: Card, strokes: Int, format: Format, hole: Int) -> Int {
  require 0 <= hole < card.scores.size

  :strokes(taken) = card.scores[hole] else return 0
  net = taken - card.course.pars[hole] - rules.strokes_given(card.course, strokes, hole)
  if format is :medal { net } else if net < 2 { 2 - net } else { 0 }
}

pub spec fn hole_scores(card: Card, strokes: Int, format: Format) -> [Int]? {
  if card.scores.has(:not_played) or (format is :medal and not is_finished(card)) { return none }
  range_list(0, card.scores.size).map(hole => hole_score(card, strokes, format, hole))
}

// Says that `played` is what this card scores for a player who holds `held`.
pub spec fn is_scored(
  played: Played,
  card: Card,
  held: Int?,
  competition: Competition,
  standard_slope: Int,
) -> Bool {
  require standard_slope > 0

  if played.held?.units != held or played.gross != gross(card) { return false }
  handicap = held else return played.strokes is none and played.holes is none
  strokes = allowed_strokes(
    card.course,
    limited(handicap, competition),
    standard_slope,
    competition.allowance,
  )
  played.strokes == strokes and played.holes == hole_scores(card, strokes, competition.format)
}

pub spec fn division(held: Int?, competition: Competition) -> Int? {
  handicap = try held
  if competition.divisions.is_empty() { return none }
  1
    + (competition.divisions.find_where(highest => handicap <= highest.units)
      else competition.divisions.size)
}

pub spec fn total(rounds: [Played?]) -> Int { rounds.sum(round => round?.holes?.sum() else 0) }

pub spec fn last_round(rounds: [Played?]) -> Int {
  some(some(played)) = rounds.last() else return 0
  holes = played.holes else return 0
  holes.sum()
}

// Returns the score on the last round's last holes, or on all of them if it has fewer.
pub spec fn last_holes(rounds: [Played?], count: Int) -> Int {
  require count >= 0

  some(some(played)) = rounds.last() else return 0
  holes = played.holes else return 0
  holes.last_items(count).sum()
}

pub spec fn lacks_handicap(rounds: [Played?]) -> Bool {
  any round in rounds { round is some(played) and played.held is none }
}

pub spec fn is_placed(rounds: [Played?]) -> Bool {
  not lacks_handicap(rounds) and every round in rounds { round?.holes is not none }
}

// Returns the first step of the countback at which they differ, if their totals are the same.
pub spec fn deciding_step(a: [Played?], b: [Played?]) -> Step? {
  if total(a) != total(b) { return none }
  if last_round(a) != last_round(b) { return :last_round }
  if last_holes(a, 9) != last_holes(b, 9) { return :last_9 }
  if last_holes(a, 6) != last_holes(b, 6) { return :last_6 }
  if last_holes(a, 3) != last_holes(b, 3) { return :last_3 }
  if last_holes(a, 1) != last_holes(b, 1) { return :last_1 }
  none
}

// Says that both are placed, and the player of `a` beats that of `b` on total or countback.
pub spec fn beats(a: [Played?], b: [Played?], format: Format) -> Bool {
  (ours, theirs) = match deciding_step(a, b) {
    none => (total(a), total(b))
    some(:last_round) => (last_round(a), last_round(b))
    some(:last_9) => (last_holes(a, 9), last_holes(b, 9))
    some(:last_6) => (last_holes(a, 6), last_holes(b, 6))
    some(:last_3) => (last_holes(a, 3), last_holes(b, 3))
    some(:last_1) => (last_holes(a, 1), last_holes(b, 1))
  }

  is_placed(a) and is_placed(b) and if format is :medal { ours < theirs } else { ours > theirs }
}
