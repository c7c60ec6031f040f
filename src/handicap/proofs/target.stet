// Why a real card, in a new replay, does what `keeps` says of its score.
part of target

proof fn whole_card(card: Card, held: Int?, adjustment: Int, formula: Formula) {
  spec score = rules.adjusted_score(card, held, formula)

  require not card.scores.has(:not_played)

  claim card.course.pars.size <= score <= highest_score(card.course, held, formula)
  claim rules.scored(card, held, adjustment, formula)
    == whole_round(card.course, score, adjustment, formula)

  prove rules.holes_played(card) == card.course.pars.size
}

spec fn agree_before(a: Career, b: Career, day: Int) -> Bool {
  a.overrides == b.overrides
    and a.formula == b.formula
    and identical(a.conditions, b.conditions)
    and a.cards.filter(card => card.day() < day) == b.cards.filter(card => card.day() < day)
}

proof fn one_more_card(before: Career, after: Career, card: Card) {
  spec day = card.day()
  spec round =
    rules.scored(card, before.held_on(day), before.adjustment(card.course, day), before.formula)

  require agree_before(before, after, day), after.cards.filter(each => each.day() == day) == [card]

  claim after.held_on(day + 1) == before.held_after(day, round)

  past_is_settled(before, after, day, day)
  lowest_is_settled(before, after, day, day, day)
  prove after.cards_on(day) == [card]
  prove after.ledger_on(day + 1) == before.ledger_after(day, [round])
}

proof fn past_is_settled(a: Career, b: Career, end: Int, day: Int) {
  require agree_before(a, b, end), day <= end
  decreases (max(day - before_the_calendar, 0), 0)

  claim a.ledger_on(day) == b.ledger_on(day)
  claim a.held_on(day) == b.held_on(day)

  if day > before_the_calendar {
    past_is_settled(a, b, end, day - 1)
    lowest_is_settled(a, b, end, day - 1, day - 1)
    filter_keeps_a_day(a.cards, end, day - 1)
    filter_keeps_a_day(b.cards, end, day - 1)
    prove a.cards_on(day - 1) == b.cards_on(day - 1)
  }
}

proof fn lowest_is_settled(a: Career, b: Career, end: Int, today: Int, last: Int) {
  require agree_before(a, b, end), last <= end
  decreases (max(last - before_the_calendar, 0), 1)

  claim a.lowest(today, last) == b.lowest(today, last)

  if last > before_the_calendar {
    past_is_settled(a, b, end, last)
    lowest_is_settled(a, b, end, today, last - 1)
  }
}
