import ./samples { flat_card }

fn round_of(over_par: Int, holes: Size = 18) -> Worth {
  flat_card(0, over_par, holes).score(none, Formula {}).worth()
}

test "two nines make one result" {
  var record = Record.new()
  expect record.add_day([round_of(7, holes: 9)], none, Formula {}).is_empty()
  expect record.waiting == Waiting { rounds: [0], holes: 9, differential: 7.0 }
  expect record.add_day([round_of(5, holes: 9)], none, Formula {}).size == 1
  expect record.recent == [Result { rounds: [0, 1], differential: 12.0 }]
  expect record.waiting == Waiting {}
}

test "a full round leaves a partial one waiting" {
  var record = Record.new()
  expect record.add_day(
    [round_of(3, holes: 6), round_of(20), round_of(4, holes: 11)],
    none,
    Formula {},
  ).size == 1
  expect record.recent == [Result { rounds: [1], differential: 20.0 }]
  expect record.waiting.holes == 17
  expect record.add_day([round_of(1, holes: 1)], none, Formula {}).size == 1
  expect record.recent[1] == Result { rounds: [0, 2, 3], differential: 8.0 }
}

test "more than 18 holes are scaled down to 18" {
  var record = Record.new()
  expect record.add_day([round_of(14, holes: 14), round_of(10, holes: 9)], none, Formula {}).size
    == 1
  expect record.recent == [Result { rounds: [0, 1], differential: 18.8 }]  // 24 × 18 ÷ 23
}

test "only the latest results are kept" {
  var record = Record.new()
  expect record.add_day(List.filled_by(23, i => round_of(i)), none, Formula {}).size == 23
  expect record.recent.map(entry => entry.rounds[0]) == List.filled_by(20, i => i + 3)
}

test "a cut starts exactly at its margin" {
  expect Formula {}.cut_for(13.1, 20.0) == 0.0
  expect Formula {}.cut_for(13.0, 20.0) == 1.0
  expect Formula {}.cut_for(10.1, 20.0) == 1.0
  expect Formula {}.cut_for(10.0, 20.0) == 2.0
  expect Formula { cuts: [] }.cut_for(0.0, 20.0) == 0.0
}

test "a cut covers earlier results and that day's, but not later ones" {
  var record = Record.new()
  _ = record.add_day([round_of(20)], 20.0, Formula {})
  _ = record.add_day([round_of(12), round_of(21)], 20.0, Formula {})
  _ = record.add_day([round_of(22)], 20.0, Formula {})
  expect record.recent.map(entry => entry.value()) == [19.0, 11.0, 20.0, 22.0]
  expect record.recent.map(entry => entry.earned_cut) == [0.0, 1.0, 0.0, 0.0]
}

test "cuts add up, and joined rounds can earn one" {
  var record = Record.new()
  _ = record.add_day([round_of(12), round_of(5, holes: 9)], 20.0, Formula {})
  _ = record.add_day([round_of(4, holes: 9)], 20.0, Formula {})
  expect record.recent.map(entry => entry.cuts) == [3.0, 2.0]
}
