import ./samples { cup, date, flat_card, sample_club }

test "entered cards fill a date's rounds in the order given, and count like any others" {
  var club = sample_club(), plain = sample_club()
  club.add_competition(cup([0, 0, 1]))
  cards = [flat_card(1, 7), flat_card(0, 9), flat_card(0, 8)]
  for card in cards {
    club.enter_card(" CUP", "Ann", card.date, "flat", card.scores)
    plain.add_card("Ann", card.date, "flat", card.scores)
  }

  expect [0, 1, 2].map(round => club.event("Cup").cards[("ann", round)])
    == [cards[1], cards[2], cards[0]]
  expect club.player("Ann") == plain.player("Ann")
}

test "an entry that's refused changes nothing" {
  var club = sample_club()
  club.add_competition(cup([0]))
  scores = flat_card(0, 10).scores
  club.enter_card("Cup", "Ann", date(0), "Flat", scores)
  before = copy club

  expect club.enter_card("Vase", "Bo", date(0), "Flat", scores) fails :unknown_competition("Vase")
  expect club.enter_card("Cup", "Bo", date(1), "Flat", scores) fails :wrong_date("Cup", _)
  expect club.enter_card("Cup", "Bo", date(0), "Meadow", scores[..9]) fails :wrong_course(_, _)
  expect club.enter_card("Cup", "ann", date(0), "Flat", scores) fails :too_many_cards(_, _, _)
  expect club.enter_card("Cup", "Bo", date(0), "Flat", scores[..9]) fails :wrong_score_count(18, 9)
  expect club.enter_card("Cup", " ", date(0), "Flat", scores) fails :blank_name
  expect club == before
}
