import ./samples { card_of, flat, heath, meadow }

test "a differential is the score over the rating, at the standard slope" {
  round = card_of(heath(), 0, List.filled(18, 5)).score(18.0, Formula {})
  expect round.adjusted_score == 90
  expect round.differential == 16.5  // 18.7 × 113 ÷ 128 is 16.509
}

test "a hole is capped at two over par, after the strokes given there" {
  card = card_of(flat(), 0, [12] + List.filled(16, 4) + [12])
  expect card.score(0.0, Formula {}).adjusted_score == 6 + 64 + 6
  expect card.score(1.0, Formula {}).adjusted_score == 7 + 64 + 6
  expect card.score(-1.0, Formula {}).adjusted_score == 6 + 64 + 5
  expect card.score(19.0, Formula {}).adjusted_score == 8 + 64 + 7
  expect card.score(0.0, Formula { hole_cap: 4 }).adjusted_score == 8 + 64 + 8
}

test "a player with no handicap is capped as if they held the maximum" {
  card = card_of(flat(), 0, [12])
  expect card.score(none, Formula {}).adjusted_score == 9
  expect card.score(none, Formula { maximum: 36.0 }).adjusted_score == 8
}

test "a hole where the ball was picked up counts as its cap" {
  var card = card_of(flat(), 0, [4, 4])
  card.scores[0] = :picked_up
  expect card.score(10.0, Formula {}).adjusted_score == 7 + 4
}

test "a hole counts for at least one stroke, however low the handicap" {
  expect card_of(flat(), 0, List.filled(18, 4)).score(-200.0, Formula {}).adjusted_score == 18
}

test "a partial round is measured against its own holes' share of the rating" {
  // Heath's first six holes have a par of 24, and a third of its rating's 0.7 below par.
  part = card_of(heath(), 0, List.filled(6, 5)).score(18.0, Formula {})
  expect part.holes_played == 6
  expect part.differential == 5.5  // 6.233 × 113 ÷ 128 is 5.503

  nine = card_of(meadow(), 0, List.filled(9, 5)).score(18.0, Formula {})
  expect nine.differential == 12.5  // 11.9 × 113 ÷ 108 is 12.451
}

test "the day's adjustment goes on the rating, which is only rounded after that" {
  card = card_of(heath(), 0, List.filled(18, 5))
  expect card.score(18.0, Formula {}, adjustment: 3).differential == 13.9  // 15.7 × 113 ÷ 128
  expect card.score(18.0, Formula {}, adjustment: -1).differential == 17.4
}

test "each hole that's played gets an 18th of the adjustment, however long the course" {
  part = card_of(flat(), 0, List.filled(14, 5))
  expect part.score(18.0, Formula {}, adjustment: 3).differential == 11.7  // 14 - 2.333

  nine = card_of(meadow(), 0, List.filled(9, 5))
  expect nine.score(18.0, Formula {}, adjustment: 2).differential == 11.4  // 10.9 × 113 ÷ 108
}

test "the adjustment changes no hole's cap" (adjustment: Adjustment) {
  card = card_of(flat(), 0, List.filled(18, 12))
  expect card.score(20.0, Formula {}, adjustment).adjusted_score == 72 + 20 + 36
}
