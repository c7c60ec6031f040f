// A competition's format, dates, courses and options, as the club sets them.
import time { Date }
import ./competition_rules
import ./formula { Handicap, Percent }
import ./tenths { Tenths }

pub type Format = medal | stableford

pub data Competition {
  name: Text,
  format: Format,
  // One for each round, so a day of 36 holes is here twice.
  dates: List<Date>,
  // The names of the courses that may be played.
  courses: List<Text>,
  // The share of their playing handicap that a player gets.
  allowance: Percent = 95,
  // A player who holds more than this gets their strokes as if they held it.
  limit: Handicap? = none,
  // The highest handicap in each division but the last. If it's empty, there are no divisions.
  divisions: List<Handicap> = [],
}
  where not dates.is_empty(), "a competition needs at least one date",
    not courses.is_empty(), "a competition needs at least one course",
    every i in 1..dates.size { dates[i - 1] <= dates[i] },
    "a competition's dates have to be in order",
    every i in 1..divisions.size { divisions[i - 1] < divisions[i] },
    "each division has to end above the one before"

// Divisions are numbered from 1. Returns none if there are none.
pub fn Competition.division_of(self, handicap: Tenths) -> Int? {
  claim result == competition_rules.division(handicap.units, self)

  if @divisions.is_empty() { return none }
  1 + @divisions.count(highest => highest < handicap)
}
