import ./formula { Pick }

fn results(differentials: [Tenths]) -> List<Result> {
  List.filled_by(differentials.size, i => Result { rounds: [i], differential: differentials[i] })
}

fn value_of(differentials: [Tenths], formula: Formula = Formula {}) -> Tenths? {
  of_best(results(differentials), formula)?.value
}

test "two results are too few" { expect value_of([10.0, 12.0]) is none }

// The first two cases are worked examples in the Rules of Handicapping.
test "a short record takes fewer results, and is adjusted" {
  expect value_of([15.3, 15.2, 16.6]) == 13.2
  expect value_of([40.7, 42.4, 36.1, 45.9, 43.6, 45.0]) == 37.4
  expect value_of([15.3, 15.2, 16.6, 20.0, 21.0]) == 15.2
}

test "a full record takes the best 8" {
  expect value_of(List.filled_by(20, i => Tenths(30 - i))) == 14.5  // 11 to 18
}

// Returns how many results the usual formula averages, and what it adds.
fn usual_pick(result_count: Size) -> (Int, Tenths)? {
  average = try of_best(results(List.filled(result_count, Tenths(10))), Formula {})
  (average.counted.size, average.value - 10.0)
}

// This is README.md's table, with a row for every size that a record can have.
test usual_pick {
  0  => none
  1  => none
  2  => none
  3  => (1, -2.0)
  4  => (1, -1.0)
  5  => (1, 0.0)
  6  => (2, -1.0)
  7  => (2, 0.0)
  8  => (2, 0.0)
  9  => (3, 0.0)
  10 => (3, 0.0)
  11 => (3, 0.0)
  12 => (4, 0.0)
  13 => (4, 0.0)
  14 => (4, 0.0)
  15 => (5, 0.0)
  16 => (5, 0.0)
  17 => (6, 0.0)
  18 => (6, 0.0)
  19 => (7, 0.0)
  20 => (8, 0.0)
}

test "the club's share of the average is rounded just once" {
  formula = Formula { picks: [Pick { results: 2, best: 2 }], percent: 96 }
  expect value_of([11.1, 11.2], formula) == 10.7  // 10.704, where 96% of 11.2 would be 10.8
}

test "of equal results, the newer counts" {
  average = of_best(results([9.0, 9.0, 12.0]), Formula {}) else panic("three are enough")
  expect average.counted[0].rounds == [1]
}
