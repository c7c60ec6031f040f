// What a card scores in a competition. The hole cap, which is for handicaps, plays no part.
import ./card { Card, Score }
import ./competition { Competition, Format }
import ./competition_rules
import ./course { Slope }
import ./tenths { Tenths }

// One player's round.
pub data Played {
  // The handicap that they held that morning, before any limit.
  held: Tenths?,
  // The strokes that they were given, or none if they had no handicap.
  strokes: Int?,
  // The strokes that they took, or none if they didn't finish every hole.
  gross: Int?,
  // Each hole's net in a medal, or its points in a Stableford. It's none if they had no handicap,
  // didn't play every hole, or picked up in a medal.
  holes: List<Int>?,
}

pub fn Played.score(self) -> Int? { @holes?.sum() }

pub fn score(card: Card, held: Tenths?, competition: Competition, standard_slope: Slope) -> Played {
  claim competition_rules.is_scored(result, card, held?.units, competition, standard_slope)

  gross = gross_of(card)
  handicap = held else return Played { held, strokes: none, gross, holes: none }
  limited = min(handicap, competition.limit else handicap)
  strokes = card.course.allowed_strokes(limited, standard_slope, competition.allowance)
  Played { held, strokes, gross, holes: hole_scores(card, strokes, competition.format) }
}

fn gross_of(card: Card) -> Int? {
  claim result == competition_rules.gross(card)

  var gross = 0
  for score in card.scores { gross += try strokes_taken(score) }
  gross
}

fn hole_scores(card: Card, strokes: Int, format: Format) -> List<Int>? {
  claim result == competition_rules.hole_scores(card, strokes, format)

  if card.scores.has(:not_played) { return none }

  var holes = List<Int>()
  for hole, score in card.scores {
    net_par = card.course.pars[hole] + card.course.strokes_given(strokes, hole)
    net = strokes_taken(score).map(taken => taken - net_par)
    holes.push(match format {
      :medal => try net
      :stableford => if net is some(over) { max(2 - over, 0) } else { 0 }
    })
  }

  holes
}

fn strokes_taken(score: Score) -> Int? {
  match score {
    :strokes(taken) => taken
    :picked_up | :not_played => none
  }
}
