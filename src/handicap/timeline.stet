// The handicaps that a player has held, morning by morning.
import time { Date }
import ./average { Average }
import ./limits { Brake }
import ./record { Result }
import ./tenths { Tenths }

// Days are counted from 1970, as by `Date.day_number`.
pub type Day = Int

pub const before_the_calendar: Day = Date { year: 0, month: 1, day: 1 }.day_number() - 1

// A handicap, which is held from the morning of `day` until the next revision.
pub data Revision {
  day: Day,
  handicap: Tenths,
  basis: Basis,
  // The results that earned a cut on the day before, in the order that they were completed.
  exceptional: List<Result> = [],
}

pub fn Revision.date(self) -> Date { Date.from_day_number(@day) }

pub type Basis =
  | results(Average, Limits)
  | committee(reason: Text)
  // An override has ended with too few results to replace it, so its handicap carries on.
  | carried(Limits)

// The recent low at a revision, and the last brake that lowered it.
pub data Limits { low: Tenths?, brake: Brake? }

pub type Timeline { pub readonly revisions: List<Revision> = [] }
  claim every i in 0..@revisions.size {
    every j in 0..i { @revisions[j].day < @revisions[i].day }
  }

pub fn Timeline.new() -> Timeline { Timeline {} }

pub fn Timeline.revision_on(self, day: Day) -> read Revision? {
  @revisions.last_where(revision => revision.day <= day)
}

// Returns the handicap that was held on that morning.
pub fn Timeline.held_on(self, day: Day) -> Tenths? { @revision_on(day)?.handicap }

pub fn Timeline.add(edit self, take revision: Revision) {
  proved require every earlier in @revisions { earlier.day < revision.day }

  claim @revisions == old @revisions + [old revision]
  claim every day: Day {
    @held_on(day)
      == if day >= (old revision).day { (old revision).handicap } else { (old self).held_on(day) }
  }

  @revisions.push(revision)
}

// Returns the lowest handicap that was held on the mornings from `first` through `last`.
pub fn Timeline.lowest(self, first: Day, last: Day) -> Tenths? {
  require first <= last

  claim every day in first..=last {
    if @held_on(day) is some(held) { result is some(low) and low <= held }
  }

  claim if result is some(low) {
    any day in first..=last { @held_on(day) == low }
  }

  var low: Tenths? = none
  for at, revision in reverse @revisions {
    invariant at == @revisions.size or @revisions[at].day > first
    invariant every day in first..=last {
      if at < @revisions.size and day >= @revisions[at].day {
        @held_on(day) is some(held) and low is some(so_far) and so_far <= held
      }
    }

    if revision.day > last { continue }

    prove @held_on(max(first, revision.day)) == revision.handicap

    low = min(low else revision.handicap, revision.handicap)
    if revision.day <= first { break }
  }

  low
}
