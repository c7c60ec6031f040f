import ./samples { card_of, cup, flat_card, heath, meadow }

fn medal() -> Competition { cup([0]) }

fn stableford() -> Competition { Competition { ..medal(), format: :stableford } }

// She takes 5 on every hole but the first.
fn disaster(first: Score) -> Card {
  Card { ..flat_card(0, 18), scores: [first] + List.filled(17, Score.strokes(5)) }
}

test "the allowance is taken before the playing handicap is rounded" {
  card = card_of(heath(), 0, List.filled(18, 5))
  expect score(card, 18.2, medal(), 113).strokes == 19  // 95% of 19.92
  expect score(card, 10.7, medal(), 113).strokes == 11  // 95% of 11.42, where 95% of 11 is 10.45
  expect score(card, 10.7, medal(), 128).strokes == 10  // 95% of 10.0, and a half goes up
  expect score(flat_card(0, 0), -10.0, medal(), 113).strokes == -9
  expect score(card, 18.2, Competition { ..medal(), allowance: 0 }, 113).strokes == 0
}

test "a limit lowers the strokes, and not the handicap that's shown as held" {
  (held, strokes) = each((Tenths(36), 27), (Tenths(28), 27), (Tenths(20), 19))
  played = score(flat_card(0, 29), held, Competition { ..medal(), limit: 28.0 }, 113)
  expect played.held == held and played.strokes == strokes and played.score() == 29 - strokes
}

test "a hole's net is what was taken, less its par and its strokes" {
  card = card_of(meadow(), 0, [4, 3, 4, 5, 3, 6, 9, 1, 5])
  expect score(card, 6.0, medal(), 113).holes == [0, 0, -1, 0, 0, 1, 5, -2, 1]
  expect score(card, 6.0, stableford(), 113).holes == [2, 2, 3, 2, 2, 1, 0, 4, 1]
  expect score(card, -2.0, medal(), 113).holes == [0, 1, 0, 0, 0, 2, 5, -1, 1]
}

test "the hole cap doesn't apply" {
  played = score(disaster(:strokes(12)), 20.0, medal(), 113)
  expect played.strokes == 19 and played.gross == 97 and played.score() == 6
}

test "a hole that's picked up leaves no gross and no medal score, and earns no points" {
  card = disaster(:picked_up)
  expect score(card, 20.0, medal(), 113)
    == Played { held: 20.0, strokes: 19, gross: none, holes: none }
  played = score(card, 20.0, stableford(), 113)
  expect played.gross is none and played.score() == 34
}

test "a hole that isn't played leaves no score in either format" {
  expect score(disaster(:not_played), 20.0, each(medal(), stableford()), 113)
    == Played { held: 20.0, strokes: 19, gross: none, holes: none }
}

test "with no handicap there's only a gross" {
  expect score(
    flat_card(0, 8),
    none,
    Competition { ..each(medal(), stableford()), limit: 28.0 },
    113,
  ) == Played { held: none, strokes: none, gross: 80, holes: none }
}
