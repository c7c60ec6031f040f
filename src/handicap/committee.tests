import ./samples { date, override_of }

test "an override covers its first day and its last" {
  expect [9, 10, 20, 21].map(day => override_of(10, 20, 9.0).covers(date(day).day_number()))
    == [false, true, true, false]
}

test "overrides can touch, but can't share a day" {
  var overrides = Overrides.new()
  overrides.add(override_of(10, 20, 9.0))
  (first, last) = each((20, 30), (0, 10), (12, 13), (0, 30), (10, 20))
  expect overrides.add(override_of(first, last, 9.0)) fails :overlaps(_)
  expect overrides.add(override_of(0, none, 9.0)) fails :overlaps(_)
  overrides.add(override_of(21, none, 9.0))
  overrides.add(override_of(9, 9, 9.0))
}

test "an override can't end before it starts" {
  var overrides = Overrides.new()
  expect overrides.add(override_of(10, 9, 9.0)) fails :ends_before_it_starts
}
