import ./samples { date, flat, flat_card, meadow, override_of, sample_club }
import ./target

test "each player has their own history" {
  var club = sample_club()
  for day in 0..3 {
    club.add_card("Bo", date(day), "Flat", flat_card(day, 10).scores)
    club.add_card("ann", date(day), "Flat", flat_card(day, 20).scores)
  }

  club.add_override("Cy", override_of(0, none, 30.0))
  expect club.player_names() == ["ann", "Bo", "Cy"]
  expect club.player_names().map(name => club.history(name, date(3)).handicap())
    == [18.0, 8.0, 30.0]
  expect target.on_course(club.history("Bo", date(3)), flat()) == :at_most(81)
  expect club.history("Di", date(3)) fails :unknown_player("Di")
}

test "two cards that are just alike are two rounds" {
  var club = sample_club()
  for _ in 0..2 {
    club.add_card("Ann", date(0), "Flat", flat_card(0, 10).scores)
  }

  expect club.history("Ann", date(1)).rounds.size == 2
}

test "a course whose rating is far from its par is refused, and changes nothing" {
  var club = sample_club()
  expect club.add_course(Course {
    ..meadow(),
    name: "Nine",
    rating: 66.2,
  }) fails :impossible_rating("Nine", _, 34)

  expect club == sample_club()
}

test "a card or an override that's refused adds no player" {
  var club = sample_club()
  scores = flat_card(0, 10).scores
  expect club.add_card(" ", date(0), "Flat", scores) fails :blank_name
  expect club.add_card("Ann", date(0), "Links", scores) fails :unknown_course("Links")
  expect club.add_card("Ann", date(0), "Meadow", scores) fails :wrong_score_count(9, 18)
  expect club.add_card(
    "Ann",
    date(0),
    "Meadow",
    List.filled(9, Score.not_played),
  ) fails :nothing_played
  expect club.add_override("Ann", override_of(5, 4, 9.0)) fails :refused_override(
    _, _, :ends_before_it_starts,
  )
  expect club.player_names().is_empty()
}

test "conditions count for every player, whether they're added before or after the cards" {
  var club = sample_club()
  scores = flat_card(0, 13).scores
  club.add_card("Ann", date(0), "Flat", scores)
  earlier = club.history("Ann", date(1))
  club.add_conditions(" FLAT", date(0), 2)
  club.add_card("Ann", date(0), "flat", scores)
  club.add_card("Bo", date(0), "Flat", scores)

  expect club.history("Ann", date(1)).rounds.map(round => round.differential) == [11.0, 11.0]
  expect club.history("Bo", date(1)).rounds.map(round => round.differential) == [11.0]
  expect earlier.conditions.on(flat(), date(0).day_number()) == 0
}

test "conditions that are refused change nothing" {
  var club = sample_club()
  club.add_conditions("Flat", date(0), each(0, 1))
  before = copy club

  expect club.add_conditions("flat", date(0), each(0, 1)) fails :repeated_conditions("Flat", _)
  expect club.add_conditions("Moor", date(0), each(0, 1)) fails :unknown_course("Moor")
  expect club.add_conditions(" ", date(0), 1) fails :blank_name
  expect club == before
}
