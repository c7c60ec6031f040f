import ./card { Card }
import ./committee { Overrides }
import ./formula { Formula }
import ./history { replay }
import ./samples { date, flat, flat_card, heath, meadow, override_of }

fn target_after(
  cards: [Card],
  course: Course = flat(),
  overrides: Overrides = Overrides.new(),
) -> Target {
  on_course(replay(cards, overrides, Formula {}, date(100)), course)
}

// Twenty rounds, of which the first eight count, for a handicap of 10.0.
fn fading() -> List<Card> {
  List.filled_by(20, day => flat_card(day, if day < 8 { 10 } else { 14 }))
}

test "a counting result that's about to drop out has to be matched" {
  expect target_after(fading()) == :at_most(82)

  // At Heath, 83 is worth 10.3, and the average of 10.04 rounds down. 84 is worth 11.2.
  expect target_after(fading(), heath()) == :at_most(83)
}

test "any score will do if the result that drops out doesn't count" {
  cards = List.filled_by(20, day => flat_card(day, if day < 12 { 14 } else { 10 }))
  expect target_after(cards) == :any_score
}

test "a nine only matters if it completes a result" {
  expect target_after(fading(), meadow()) == :any_score
  expect target_after(fading() + [flat_card(30, 6, holes: 9)], meadow()) == :at_most(37)
}

test "a fourth result has to make up for the smaller adjustment" {
  expect target_after(List.filled_by(3, day => flat_card(day, 20))) == :at_most(91)
}

test "there's no target without a handicap, or while the committee sets it" {
  expect target_after([flat_card(0, 20)]) == :no_handicap

  var overrides = Overrides.new()
  overrides.add(override_of(101, none, 9.0))
  expect target_after(fading(), flat(), overrides) == :set_by_committee
}

test "on an override's last day, no score may be enough" {
  var overrides = Overrides.new()
  overrides.add(override_of(90, 100, -5.0))
  expect target_after(fading(), flat(), overrides) == :out_of_reach
}

test "a target allows for the conditions on its own course and day" {
  (adjustment, needed) = each((3, 85), (0, 82), (-1, 81))
  var conditions = Conditions.new()
  conditions.add(flat(), date(100), adjustment)
  conditions.add(heath(), date(99), 3)
  conditions.add(heath(), date(101), 3)
  history = replay(fading(), Overrides.new(), Formula {}, date(100), conditions)
  expect on_course(history, flat()) == :at_most(needed)
  expect on_course(history, heath()) == :at_most(83)
}
