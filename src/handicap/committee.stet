// The handicaps that a committee has set for one player.
import time { Date }
import ./formula { Handicap }
import ./rules
import ./timeline { Day }

// The player holds `handicap` on every day from `from` through `until`, or for good if that's none.
pub data Override {
  from: Date,
  until: Date? = none,
  handicap: Handicap,
  reason: Text = "",
  // From its first day on, even after it has ended, earlier mornings don't count toward the low.
  resets_low: Bool = false,
}

pub fn Override.first_day(self) -> Day { @from.day_number() }

pub fn Override.last_day(self) -> Day? { @until.map(date => date.day_number()) }

pub fn Override.covers(self, day: Day) -> Bool {
  claim result == rules.covers(self, day)

  @first_day() <= day <= (@last_day() else day)
}

pub type Refusal = ends_before_it_starts | overlaps(Override)

pub type Overrides { pub readonly all: List<Override> = [] }
  // No day has two overrides.
  claim every a in @all {
    every b in @all { a == b or not a.covers(b.first_day()) }
  }

pub fn Overrides.new() -> Overrides { Overrides {} }

pub fn Overrides.add(edit self, added: Override) fails Refusal {
  claim @all == if succeeds { old @all + [added] } else { old @all }

  if not added.covers(added.first_day()) { fail :ends_before_it_starts }
  for other in @all {
    if other.covers(added.first_day()) or added.covers(other.first_day()) { fail :overlaps(other) }
  }

  @all.push(added)
}

pub fn Overrides.in_force(self, day: Day) -> read Override? {
  claim (result is none) == @all.all(each => not each.covers(day))
  claim every each in @all {
    if each.covers(day) { result == each }
  }

  @all.first_where(each => each.covers(day))
}

// Returns the latest day, up to `today`, on which an override reset the low.
pub fn Overrides.last_reset(self, today: Day) -> Day? {
  claim if result is some(day) { day <= today }
  claim every morning: Day {
    rules.is_reset(@all, morning, today) == (result is some(day) and morning < day)
  }

  @all
    .filter(each => each.resets_low and each.first_day() <= today)
    .map(each => each.first_day())
    .max()
}

// Returns the last day, up to `limit`, before which no override starts or ends after `today`.
pub fn Overrides.unchanged_through(self, today: Day, limit: Day) -> Day {
  require today <= limit

  claim today <= result <= limit
  claim every each in @all {
    every day in today..=result { each.covers(day) == each.covers(today) }
  }

  var through = limit
  for each in @all {
    if each.first_day() > today { through = min(through, each.first_day() - 1) }
    if each.last_day() is some(last) and last >= today { through = min(through, last) }
  }

  through
}
