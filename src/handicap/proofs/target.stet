// Why a real card, in a new replay, does what `keeps` says of its score.
part of target

proof fn whole_card(card: Card, held: Int?, adjustment: Int, formula: Formula) {
  spec score = rules.adjusted_score(card, held, formula)

  require not card.scores.has(:not_played)

  claim card.course.pars.size <= score <= highest_score(card.course, held, formula)
  claim rules.scored(card, held, adjustment, formula)
    == whole_round(card.course, score, adjustment, formula)

  prove rules.holes_played(card) == card.course.pars.size
}

proof fn one_more_card(before: Career, after: Career, card: Card) {
  spec day = card.day()
  spec round =
    rules.scored(card, before.held_on(day), before.adjustment(card.course, day), before.formula)

  require agree_before(before, after, day), after.cards.filter(each => each.day() == day) == [card]
  require after.overrides == before.overrides, identical(after.conditions, before.conditions)

  claim after.held_on(day + 1) == before.held_after(day, round)

  later_changes_no_handicap(before, after, day)
  prove after.cards_on(day) == [card]
  prove after.ledger_on(day + 1) == before.ledger_after(day, [round])
}
