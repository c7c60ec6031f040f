// Courses, cards and a club that the library's tests share.
import time { Date }
import ./card { Card, Score, Strokes }
import ./club { Club }
import ./committee { Override }
import ./competition { Competition }
import ./course { Course }
import ./formula { Formula, Handicap }

// Par 72, rated 72.0 at the standard slope, so a round's differential is its score less 72.
pub fn flat() -> Course {
  Course {
    name: "Flat",
    rating: 72.0,
    slope: 113,
    pars: List.filled(18, 4),
    stroke_indexes: [1, 2, 3, 4, 5, 6, 7, 8, 9, 10, 11, 12, 13, 14, 15, 16, 17, 18],
  }
}

// Par 72.
pub fn heath() -> Course {
  Course {
    name: "Heath",
    rating: 71.3,
    slope: 128,
    pars: [4, 4, 3, 5, 4, 4, 3, 4, 5, 4, 3, 4, 5, 4, 4, 3, 5, 4],
    stroke_indexes: [7, 3, 15, 11, 1, 9, 17, 5, 13, 8, 16, 2, 12, 6, 10, 18, 14, 4],
  }
}

// Nine holes, par 34.
pub fn meadow() -> Course {
  Course {
    name: "Meadow",
    rating: 33.1,
    slope: 108,
    pars: [4, 3, 4, 5, 3, 4, 4, 3, 4],
    stroke_indexes: [5, 17, 1, 9, 13, 3, 7, 15, 11],
  }
}

// Day 0 is the first of January 2026.
pub fn date(day: Int) -> Date {
  Date { year: 2026, month: 1, day: 1 }.plus_days(day) else panic("no such day")
}

// Makes a card that starts with these scores. The remaining holes weren't played.
pub fn card_of(course: Course, day: Int, strokes: [Int]) -> Card {
  var scores = strokes.map(count => Score.strokes(Strokes(count)))
  scores.grow_to(course.holes(), :not_played)
  Card { date: date(day), course: Frozen.of(course), scores }
}

// Makes a card for the flat course, with `over_par` strokes spread evenly over the holes played.
pub fn flat_card(day: Int, over_par: Int, holes: Size = 18) -> Card {
  card_of(
    flat(),
    day,
    List.filled_by(holes, hole => 4 + (over_par + holes - 1 - hole).floor_div(holes)),
  )
}

pub fn override_of(first: Int, last: Int?, handicap: Handicap) -> Override {
  Override { from: date(first), until: last.map(day => date(day)), handicap }
}

// Makes a medal on the flat course, with a round on each of these days.
pub fn cup(days: [Int]) -> Competition {
  Competition { name: "Cup", format: :medal, dates: days.map(date), courses: ["Flat"] }
}

// Makes a club with the usual formula, Flat and Meadow, and no players yet.
pub fn sample_club() -> Club {
  var club = Club.new(Formula {})
  club.add_course(flat())
  club.add_course(meadow())
  club
}
