import ./samples { flat, heath, meadow }

fn shares(course: Course, playing_handicap: Int) -> List<Int> {
  List.filled_by(course.holes(), hole => course.strokes_given(playing_handicap, hole))
}

test "a playing handicap allows for the slope, the rating and the number of holes" {
  expect heath().playing_handicap(18.4, 113) == 20  // 20.84 - 0.7
  expect heath().playing_handicap(-2.0, 113) == -3  // -2.27 - 0.7
  expect meadow().playing_handicap(18.4, 113) == 8  // 8.79 - 0.9
  expect heath().playing_handicap(18.4, 128) == 18  // 18.4 - 0.7
}

test "half a stroke goes to the player" {
  expect flat().playing_handicap(10.4, 113) == 10
  expect flat().playing_handicap(10.5, 113) == 11
  expect flat().playing_handicap(-1.5, 113) == -1
}

test "strokes go to the hardest holes first, and are given back at the easiest" {
  expect shares(meadow(), 2) == [0, 0, 1, 0, 0, 1, 0, 0, 0]
  expect shares(meadow(), 10) == [1, 1, 2, 1, 1, 1, 1, 1, 1]
  expect shares(meadow(), -2) == [0, -1, 0, 0, 0, 0, 0, -1, 0]
}

test "the holes' shares add up to the playing handicap" {
  playing_handicap = each(-40..=80)
  expect shares(each(heath(), meadow()), playing_handicap).sum() == playing_handicap
}
