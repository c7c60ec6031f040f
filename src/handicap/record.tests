import ./samples { flat_card }

fn round_of(over_par: Int, holes: Size = 18) -> Round {
  flat_card(0, over_par, holes).score(none, Formula {})
}

test "two nines make one result" {
  var record = Record.new()
  expect not record.add_day([round_of(7, holes: 9)], Formula {})
  expect record.waiting == Waiting { rounds: [0], holes: 9, differential: 7.0 }
  expect record.add_day([round_of(5, holes: 9)], Formula {})
  expect record.recent == [Result { rounds: [0, 1], differential: 12.0 }]
  expect record.waiting == Waiting {}
}

test "a full round leaves a partial one waiting" {
  var record = Record.new()
  expect record.add_day([round_of(3, holes: 6), round_of(20), round_of(4, holes: 11)], Formula {})
  expect record.recent == [Result { rounds: [1], differential: 20.0 }]
  expect record.waiting.holes == 17
  expect record.add_day([round_of(1, holes: 1)], Formula {})
  expect record.recent[1] == Result { rounds: [0, 2, 3], differential: 8.0 }
}

test "more than 18 holes are scaled down to 18" {
  var record = Record.new()
  expect record.add_day([round_of(14, holes: 14), round_of(10, holes: 9)], Formula {})
  expect record.recent == [Result { rounds: [0, 1], differential: 18.8 }]  // 24 × 18 ÷ 23
}

test "only the latest results are kept" {
  var record = Record.new()
  expect record.add_day(List.filled_by(23, i => round_of(i)), Formula {})
  expect record.recent.map(entry => entry.rounds[0]) == List.filled_by(20, i => i + 3)
}
