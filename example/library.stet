// Prints Ann's handicaps and target, and a competition's places, from the files beside this one.
import time { Date }
import /src/handicap/reading
import /src/handicap/target

const club_json: Str = embed "cup-club.json"
const scores_csv: Str = embed "cup-scores.csv"

fn main() {
  club = reading.with_cards(reading.read_club(club_json), scores_csv)
  history = club.history("Ann", Date { year: 2026, month: 7, day: 1 })
  for revision in history.timeline.revisions {
    Console.print("{revision.date()} {revision.handicap}")
  }

  Console.print("{target.on_course(history, club.course_list()[0])}")
  for line in club.results("May Medal").lines {
    if line.place is some(place) { Console.print("{place.overall} {line.entrant.name}") }
  }
}
