import ./samples { date, flat, heath }

fn Conditions.first_days(self, course: Course) -> List<Int> {
  List.filled_by(4, day => Int(@on(course, date(day).day_number())))
}

test "an entry is for just its own course and day" {
  var conditions = Conditions.new()
  conditions.add(flat(), date(2), 3)
  conditions.add(heath(), date(2), 1)
  conditions.add(flat(), date(1), -1)
  expect conditions.first_days(flat()) == [0, -1, 3, 0]
  expect conditions.first_days(heath()) == [0, 0, 1, 0]
}

test "a second entry for a course and day is refused" (first: Adjustment, second: Adjustment) {
  var conditions = Conditions.new()
  conditions.add(flat(), date(0), first)
  expect conditions.add(flat(), date(0), second) fails AlreadyEntered {}
  expect conditions.first_days(flat()) == [first, 0, 0, 0]
}
