import ./samples { date, flat, flat_card, meadow, override_of }
import ./target

fn sample_club() -> Club {
  var club = Club.new(Formula {})
  club.add_course(flat())
  club.add_course(meadow())
  club
}

test "each player has their own history" {
  var club = sample_club()
  for day in 0..3 {
    club.add_card("Bo", date(day), "Flat", flat_card(day, 10).scores)
    club.add_card("ann", date(day), "Flat", flat_card(day, 20).scores)
  }

  club.add_override("Cy", override_of(0, none, 30.0))
  expect club.player_names() == ["ann", "Bo", "Cy"]
  expect club.player_names().map(name => club.history(name, date(3)).handicap())
    == [18.0, 8.0, 30.0]
  expect target.on_course(club.history("Bo", date(3)), flat()) == :at_most(81)
  expect club.history("Di", date(3)) fails :unknown_player("Di")
}

test "names match whatever their case or the space around them" {
  var club = sample_club()
  club.add_card(" Zoë ", date(0), "flat", flat_card(0, 10).scores)
  club.add_card("ZOE\u{308}", date(1), "FLAT ", flat_card(1, 10).scores)
  club.add_override(" Al ", override_of(0, none, 9.0))
  expect club.player_names() == ["Al", "Zoë"]
  expect club.player("zoë").cards.size == 2
  expect club.add_course(Course { ..flat(), name: "flat" }) fails :repeated_course("flat")
}

test "a card or an override that's refused adds no player" {
  var club = sample_club()
  scores = flat_card(0, 10).scores
  expect club.add_card(" ", date(0), "Flat", scores) fails :blank_name
  expect club.add_card("Ann", date(0), "Links", scores) fails :unknown_course("Links")
  expect club.add_card("Ann", date(0), "Meadow", scores) fails :wrong_score_count(9, 18)
  expect club.add_card(
    "Ann",
    date(0),
    "Meadow",
    List.filled(9, Score.not_played),
  ) fails :nothing_played
  expect club.add_override("Ann", override_of(5, 4, 9.0)) fails :refused_override(
    _, _, :ends_before_it_starts,
  )
  expect club.player_names().is_empty()
}
