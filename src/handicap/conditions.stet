// How much harder than usual the courses played, day by day.
import time { Date }
import ./course { Course }
import ./timeline { Day }

// The strokes by which 18 holes played harder. It's 0 on an ordinary day.
pub type Adjustment = Int where -1 <= it <= 3

// A course is known by its name as the club spells it. Every player's history has a copy of this,
// so the entries are shared.
pub type Conditions { by_course: Frozen<Map<Text, Map<Day, Adjustment>>> }

pub data AlreadyEntered {}

pub fn Conditions.new() -> Conditions {
  claim result.is_empty()

  Conditions { by_course: Frozen.of(Map<Text, Map<Day, Adjustment>>()) }
}

pub spec fn Conditions.is_empty(self) -> Bool {
  every name: Text {
    every day: Day { @entry(name, day) is none }
  }
}

pub fn Conditions.add(edit self, course: Course, date: Date, adjustment: Adjustment)
    fails AlreadyEntered {
  claim fails == ((old self).entry(course.name, date.day_number()) is not none)
  claim if fails { identical(self, old self) }
  claim if succeeds { @has_gained(old self, course, date.day_number(), adjustment) }

  day = date.day_number()
  if @by_course.get(course.name) is some(days) and days.has(day) { fail AlreadyEntered {} }
  @by_course.edit_value(all => all.get_or_insert(course.name, Map())[day] = adjustment)
}

// Says that this course and day have the adjustment, and that every other entry is as it was.
pub spec fn Conditions.has_gained(
  self,
  before: Conditions,
  course: Course,
  day: Day,
  adjustment: Adjustment,
) -> Bool {
  every name: Text {
    every other: Day {
      @entry(name, other)
        == if name == course.name and other == day { adjustment } else { before.entry(name, other) }
    }
  }
}

// Returns what was entered for that course and day, if anything.
pub spec fn Conditions.entry(self, course_name: Text, day: Day) -> Adjustment? {
  days = try @by_course.get(course_name)
  days.get(day)
}

pub fn Conditions.on(self, course: Course, day: Day) -> Adjustment {
  claim result == (@entry(course.name, day) else 0)

  days = @by_course.get(course.name) else return 0
  days.get(day) else 0
}
