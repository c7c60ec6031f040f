fn timeline_of(handicaps: [(Day, Tenths)]) -> Timeline {
  require every i in 1..handicaps.size { handicaps[i - 1].0 < handicaps[i].0 }

  var timeline = Timeline.new()
  for (day, handicap) in handicaps {
    average = Average { counted: [], others: [], adjustment: 0.0, value: handicap }
    timeline.add(Revision {
      day,
      handicap,
      basis: :results(average, Limits { low: none, brake: none }),
    })
  }

  timeline
}

test "a handicap is held from its morning until the next one's" {
  timeline = timeline_of([(10, 12.0), (20, 14.0)])
  expect [9, 10, 19, 20, 999].map(day => timeline.held_on(day)) == [none, 12.0, 12.0, 14.0, 14.0]
}

test "the low includes a handicap that was set earlier and still held" {
  timeline = timeline_of([(10, 12.0), (20, 14.0), (30, 13.0), (40, 9.0)])
  expect timeline.lowest(0, 9) is none
  expect timeline.lowest(0, 10) == 12.0
  expect timeline.lowest(19, 39) == 12.0
  expect timeline.lowest(20, 39) == 13.0
  expect timeline.lowest(20, 29) == 14.0
  expect timeline.lowest(20, 40) == 9.0
}
