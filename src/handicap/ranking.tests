// Makes the merit of a single round with a net of +1 on one hole, counting from 1.
fn dropped_at(hole: Int, holes: Size = 18) -> Merit {
  Merit.of(:medal, 1, List.filled_by(holes, at => if at + 1 == hole { 1 } else { 0 }))
}

fn places(merits: [Merit]) -> List<(Int, Step?)> {
  field = Field.of(merits)
  merits.map(merit => (field.place_of(merit), field.countback(merit)))
}

test "the lowest net wins a medal, and the most points a Stableford" {
  expect places([3, -1, 2].map(total => Merit.of(:medal, total, [total])))
    == [(3, none), (1, none), (2, none)]
  expect places([3, 0, 2].map(total => Merit.of(:stableford, total, [total])))
    == [(1, none), (3, none), (2, none)]
}

test "the last round comes after the total, and before its last holes" {
  merits = [Merit.of(:medal, 5, [0, 1]), Merit.of(:medal, 5, [-9, 9]), Merit.of(:medal, 4, [9, 9])]
  expect places(merits) == [(3, none), (2, :last_round), (1, none)]
}

test "each step of the countback starts at its own hole, and level players share a place" {
  expect places([1, 9, 10, 12, 13, 15, 16, 17, 18].map(hole => dropped_at(hole))) == [
    (1, :last_9),
    (1, :last_9),
    (3, :last_6),
    (3, :last_6),
    (5, :last_3),
    (5, :last_3),
    (7, :last_1),
    (7, :last_1),
    (9, none),
  ]
}

test "a step takes all the holes of a course that has fewer" {
  expect places([1, 2, 3, 5].map(hole => dropped_at(hole, 5)))
    == [(1, :last_3), (1, :last_3), (3, :last_1), (4, none)]
  expect places([dropped_at(1, 1), dropped_at(1, 1)]) == [(1, none), (1, none)]
}
