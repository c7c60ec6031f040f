import time { Date }
import ./club { Club }
import ./formula { Formula, Handicap }
import ./samples { cup, date, flat, flat_card, override_of }

// Each of `holders` has that handicap from day 0 on.
fn club_for(competition: Competition, holders: [(Str, Handicap)] = []) -> Club {
  var club = Club.new(Formula {})
  club.add_course(flat())
  club.add_competition(competition)
  for (name, handicap) in holders { club.add_override(name, override_of(0, none, handicap)) }
  club
}

fn enter(edit club: Club, name: Str, day: Int, over_par: Int, holes: Size = 18) {
  club.enter_card("Cup", name, date(day), "Flat", flat_card(day, over_par, holes).scores)
}

fn standings(club: Club) -> List<Text> {
  club.results("Cup").lines.map(line => match (line.place, line.entrant.outcome) {
    (some(place), :finished(total, _)) => "{place.overall} {line.entrant.name} {total}"
    (_, outcome) => "{line.entrant.name} {outcome}"
  })
}

test "a sheet has no lines until a card is entered" {
  var club = club_for(cup([5]), [("Ann", 9.0)])
  club.add_card("Ann", date(5), "Flat", flat_card(5, 9).scores)
  expect club.results(" cup").rounds_so_far == 0 and standings(club).is_empty()
  expect club.results("Vase") fails :unknown_competition("Vase")
}

test "those who are level or aren't placed are in name order, whatever the case or the reason" {
  var club = club_for(cup([5]), [("Al", 0.0), ("cy", 0.0), ("Di", 0.0), ("ed", 0.0), ("Flo", 0.0)])
  for name in ["Flo", "ed", "bo"] { enter(edit club, name, 5, 3) }
  for name in ["Di", "cy", "Al", "Gus"] { enter(edit club, name, 5, 0, holes: 17) }
  expect standings(club) == [
    "1 ed 3",
    "1 Flo 3",
    "Al no_return",
    "bo no_handicap",
    "cy no_return",
    "Di no_return",
    "Gus no_handicap",
  ]
}

test "the rounds so far run through the last that anybody has played" {
  var club = club_for(cup([5, 6, 7, 8]), [("Ann", 0.0), ("Bo", 0.0)])
  enter(edit club, "Ann", 5, 2)
  expect club.results("Cup").rounds_so_far == 1 and standings(club) == ["1 Ann 2"]

  enter(edit club, "Bo", 7, 1)
  expect club.results("Cup").rounds_so_far == 3
  expect standings(club) == ["Ann no_return", "Bo no_return"]
}

test "a division goes by the first morning's handicap, and strokes by each round's" {
  var club = club_for(Competition { ..cup([5, 6]), allowance: 100, divisions: [12.4] })
  club.add_override("Ann", override_of(5, 5, 12.4))
  club.add_override("Ann", override_of(6, 6, 20.0))
  club.add_override("Ann", override_of(7, none, 30.0))
  club.add_override("Bo", override_of(6, none, 9.0))
  for (name, day) in [("Ann", 5), ("Ann", 6), ("Bo", 6)] { enter(edit club, name, day, 20) }

  [ann, bo] = club.results("Cup").lines.map(line => line.entrant) else panic("two entered")
  expect ann.division == 1 and ann.new_handicap == 30.0
  expect ann.rounds.map(round => round?.strokes) == [12, 20]

  // He had no handicap for the first round, but he didn't play it.
  expect bo.division is none and bo.outcome == :no_return
}

test "a competition can be on the calendar's first day or its last" {
  day = each(Date { year: 0, month: 1, day: 1 }, Date { year: 9999, month: 12, day: 31 })
  var club = club_for(Competition { ..cup([0]), dates: [day, day, day] })
  for _ in 0..3 {
    club.enter_card("Cup", "Ann", day, "Flat", flat_card(0, 20).scores)
  }

  expect club.results("Cup").lines[0].entrant.new_handicap == 18.0
}
