// Why searching the sorted merits gives the places that competition_rules.stet does, and what
// follows for a sheet.
part of sheet

spec fn have_outcomes(all: [Entrant], format: Format) -> Bool {
  every each in all { is_outcome(each.outcome, each.rounds, format) }
}

proof fn merits_decide(a: Entrant, b: Entrant, format: Format) {
  require is_outcome(a.outcome, a.rounds, format), is_outcome(b.outcome, b.rounds, format)

  claim beats(a.rounds, b.rounds, format)
    == (a.merit() is some(ours) and b.merit() is some(theirs) and ours < theirs)
  claim if a.merit() is some(ours) and b.merit() is some(theirs) {
    ours.deciding_step(theirs) == competition_rules.deciding_step(a.rounds, b.rounds)
  }
}

proof fn lower_merits_are_winners(
  all: [Entrant],
  entrant: Entrant,
  merit: Merit,
  own: Int,
  format: Format,
) {
  require have_outcomes(all, format), is_outcome(entrant.outcome, entrant.rounds, format)
  require entrant.merit() == merit

  claim all.filter_map(each => each.merit()).count(other => other < merit)
    == all.count(other => beats(other.rounds, entrant.rounds, format))
  claim all.filter_map(each => each.merit_in(own)).count(other => other < merit)
    == all.count(other => other.division == own and beats(other.rounds, entrant.rounds, format))

  if all.last() is some(last) {
    lower_merits_are_winners(all[..all.size - 1], entrant, merit, own, format)
    merits_decide(last, entrant, format)
  }
}

// Whoever beats the winner beats the loser too, and so does the winner.
proof fn loser_has_more_winners(all: [Entrant], winner: Entrant, loser: Entrant, format: Format) {
  require beats(winner.rounds, loser.rounds, format)

  claim all.count(other => beats(other.rounds, winner.rounds, format))
      + (if all.has(winner) { 1 } else { 0 })
    <= all.count(other => beats(other.rounds, loser.rounds, format))

  if all.size > 0 {
    loser_has_more_winners(all[..all.size - 1], winner, loser, format)
  }
}

proof fn order_is_ignored(
  place: Place?,
  entrant: Entrant,
  a: [Entrant],
  b: [Entrant],
  format: Format,
) {
  require is_permutation(a, b), is_place(place, entrant, b, format)

  claim is_place(place, entrant, a, format)
}

proof fn place_is_right(
  entrant: Entrant,
  all: [Entrant],
  field: Field,
  divisions: [Field],
  format: Format,
) {
  require have_outcomes(all, format), is_outcome(entrant.outcome, entrant.rounds, format)
  require is_permutation(field.best_first, all.filter_map(each => each.merit()))
  require every at in 0..divisions.size {
    is_permutation(divisions[at].best_first, all.filter_map(each => each.merit_in(at + 1)))
  }

  require if entrant.division is some(own) { 1 <= own <= divisions.size }

  claim is_place(place_of(entrant, field, divisions), entrant, all, format)

  if entrant.merit() is some(merit) {
    lower_merits_are_winners(all, entrant, merit, entrant.division else 0, format)
    countback_is_right(entrant, merit, all, field, format)
    if entrant.division is some(own) {
      prove is_permutation(
        divisions[own - 1].best_first,
        all.filter_map(each => each.merit_in(own)),
      )
    }
  }
}

proof fn countback_is_right(
  entrant: Entrant,
  merit: Merit,
  all: [Entrant],
  field: Field,
  format: Format,
) {
  require have_outcomes(all, format), is_outcome(entrant.outcome, entrant.rounds, format)
  require entrant.merit() == merit
  require is_permutation(field.best_first, all.filter_map(each => each.merit()))

  claim is_countback(field.countback(merit), entrant, all, format)

  prove every other in all {
    if other.merit() is some(theirs) { field.best_first.has(theirs) }
  }

  prove every theirs in field.best_first {
    any other in all { other.merit() == theirs }
  }

  prove every other in all {
    beats(entrant.rounds, other.rounds, format)
        == (other.merit() is some(theirs) and merit < theirs)
      and if other.merit() is some(theirs) {
        merit.deciding_step(theirs) == competition_rules.deciding_step(entrant.rounds, other.rounds)
      }
  }

  prove every other in all {
    every next in all {
      beats(other.rounds, next.rounds, format)
        == (other.merit() is some(a) and next.merit() is some(b) and a < b)
    }
  }
}

proof fn winners_come_first(lines: [Line], format: Format) {
  spec all = lines.map(line => line.entrant)

  require lines.size <= 1 << 56
  require every line in lines { is_place(line.place, line.entrant, all, format) }
  require every j in 0..lines.size {
    every i in 0..j {
      (lines[i].place?.overall else Int.max_value())
        <= (lines[j].place?.overall else Int.max_value())
    }
  }

  claim every i in 0..lines.size {
    every j in 0..lines.size {
      if beats(lines[i].entrant.rounds, lines[j].entrant.rounds, format) {
        i < j
          and lines[i].place is some(mine)
          and lines[j].place is some(theirs)
          and mine.overall < theirs.overall
      }
    }
  } by {
    if beats(lines[i].entrant.rounds, lines[j].entrant.rounds, format) {
      loser_has_more_winners(all, lines[i].entrant, lines[j].entrant, format)
    }
  }

  claim every j in 0..lines.size {
    every i in 0..j { lines[i].place is not none or lines[j].place is none }
  }
}

// No card or override that's dated after a competition changes an entrant's rounds, outcome or
// division, which are all that places depend on. Nor do the conditions on its last day or later.
// They can only change the new handicap.
pub proof fn later_changes_no_score(
  entrant: Entrant,
  new_handicap: Tenths?,
  cards: [Card?],
  before: Career,
  after: Career,
  competition: Competition,
) {
  spec last = competition.dates[competition.dates.size - 1].day_number()

  require entrant.follows_rules(cards, before, competition), agree_before(before, after, last)
  require new_handicap?.units == after.held_on(competition.dates[cards.size - 1].day_number() + 1)

  claim Entrant { ..entrant, new_handicap }.follows_rules(cards, after, competition)

  later_changes_no_handicap(before, after, last)
  prove every date in competition.dates { date.day_number() <= last }
}

internal proof fn placed_played_every_hole(
  sheet: Sheet,
  event: Event,
  players: Map<Text, Player>,
  formula: Formula,
  conditions: Conditions,
) {
  require sheet.is_of(event, players, formula, conditions)

  claim every line in sheet.lines {
    line.place is none or any slot in event.cards.keys() {
      players.get(slot.0)?.name == line.entrant.name
        and event.has_played_every_hole(slot.0, sheet.rounds_so_far)
    }
  }

  so_far = sheet.rounds_so_far
  prove every line in sheet.lines {
    every slot in event.cards.keys() {
      is_theirs = line.entrant.is_for(slot.0, event, so_far, players, formula, conditions)
      if line.place is not none and is_theirs { event.has_played_every_hole(slot.0, so_far) }
    }
  } by {
    placed_entrant_played_every_hole(
      line.entrant, slot.0, event, so_far, players, formula, conditions,
    )
  }
}

proof fn placed_entrant_played_every_hole(
  entrant: Entrant,
  key: Text,
  event: Event,
  rounds: Size,
  players: Map<Text, Player>,
  formula: Formula,
  conditions: Conditions,
) {
  claim if entrant.is_for(key, event, rounds, players, formula, conditions)
      and is_placed(entrant.rounds) {
    event.has_played_every_hole(key, rounds)
  }
}
