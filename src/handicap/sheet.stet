// A competition's result sheet: each entrant's rounds, and where they leave them.
part proofs/sheet

import ./card { Card }
import ./competition { Competition, Format }
import ./competition_rules { beats, is_placed, last_holes }
import ./conditions { Conditions }
import ./event { Event }
import ./formula { Formula }
import ./history { History, agree_before, career_of, later_changes_no_handicap, replay_to }
import ./player { Player }
import ./ranking { Field, Merit, Step }
import ./rules { Career }
import ./scoring { Played }
import ./tenths { Tenths }

pub type Outcome = finished(total: Int, merit: Merit) | no_handicap | no_return

// All that one player did, which doesn't depend on anyone else's scores.
pub data Entrant {
  name: Text,
  // There's one for each round so far, which is none if they missed it.
  rounds: List<Played?>,
  outcome: Outcome,
  // This is none if there are no divisions, or they had no handicap on the first round's morning.
  division: Int?,
  // What they hold on the morning after the last round so far.
  new_handicap: Tenths?,
}

// `cards` has their card, if any, for each round so far, and `history` runs to the morning after.
fn Entrant.of(name: Str, cards: [Card?], history: History, competition: Competition) -> Entrant {
  require 1 <= cards.size <= competition.dates.size
  proved require competition.dates[cards.size - 1].day_number() + 1 == history.today

  claim result.name == name and result.follows_rules(cards, history.career(), competition)

  rounds = List.filled_by(cards.size, round => {
    held = history.timeline.held_on(competition.dates[round].day_number())
    cards[round].map(card => scoring.score(card, held, competition, history.formula.standard_slope))
  })

  prove every round in 0..cards.size {
    day = competition.dates[round].day_number()
    day <= history.today and history.timeline.held_on(day)?.units == history.career().held_on(day)
  }

  first_held = history.timeline.held_on(competition.dates[0].day_number())
  Entrant {
    name,
    rounds,
    outcome: outcome_of(rounds, competition.format),
    division: if first_held is some(held) { competition.division_of(held) } else { none },
    new_handicap: history.handicap(),
  }
}

// Says that this is what these cards come to, for a player whose handicaps `career` decides.
pub spec fn Entrant.follows_rules(
  self,
  cards: [Card?],
  career: Career,
  competition: Competition,
) -> Bool {
  days = competition.dates.map(date => date.day_number())
  if not 1 <= cards.size <= days.size or @rounds.size != cards.size { return false }

  is_outcome(@outcome, @rounds, competition.format)
    and @new_handicap?.units == career.held_on(days[cards.size - 1] + 1)
    and @division == competition_rules.division(career.held_on(days[0]), competition)
    and every round in 0..cards.size {
      match (cards[round], @rounds[round]) {
        (some(card), some(played)) => competition_rules.is_scored(
          played,
          card,
          career.held_on(days[round]),
          competition,
          career.formula.standard_slope,
        )
        (none, none) => true
        else => false
      }
    }
}

fn outcome_of(rounds: [Played?], format: Format) -> Outcome {
  require rounds.size >= 1

  claim is_outcome(result, rounds, format)

  if rounds.any(round => round is some(played) and played.held is none) { return :no_handicap }

  var total = 0
  for round in rounds { total += round?.score() else return :no_return }
  last_holes = rounds[rounds.size - 1]?.holes else return :no_return
  :finished(total, Merit.of(format, total, last_holes))
}

spec fn is_outcome(outcome: Outcome, rounds: [Played?], format: Format) -> Bool {
  sign = if format is :medal { 1 } else { -1 }
  match outcome {
    :no_handicap => competition_rules.lacks_handicap(rounds)
    :no_return => not competition_rules.lacks_handicap(rounds) and not is_placed(rounds)
    :finished(total, merit) => is_placed(rounds)
      and total == competition_rules.total(rounds)
      and merit.total == sign * total
      and merit.last_round == sign * competition_rules.last_round(rounds)
      and merit.last_9 == sign * last_holes(rounds, 9)
      and merit.last_6 == sign * last_holes(rounds, 6)
      and merit.last_3 == sign * last_holes(rounds, 3)
      and merit.last_1 == sign * last_holes(rounds, 1)
  }
}

fn Entrant.merit(self) -> Merit? {
  if @outcome is :finished(_, merit) { merit } else { none }
}

pub data Place {
  overall: Int,
  in_division: Int?,
  // The step by which they beat the next place down, if their totals were the same.
  countback: Step?,
}

// An entrant has a place if their outcome is `finished`.
pub data Line { entrant: Entrant, place: Place? }

pub type Sheet {
  pub readonly competition: Competition,
  // This is 0, and there are no lines, until a card is entered.
  pub readonly rounds_so_far: Size,
  // The best comes first, and those who aren't placed come last.
  pub readonly lines: List<Line>,
}
  claim every line in @lines {
    is_place(line.place, line.entrant, @lines.map(each => each.entrant), @competition.format)
  }
  // I'm never placed below someone whom I beat, or level with them, or listed after them.
  claim every i in 0..@lines.size {
    every j in 0..@lines.size {
      if beats(@lines[i].entrant.rounds, @lines[j].entrant.rounds, @competition.format) {
        i < j
          and @lines[i].place is some(mine)
          and @lines[j].place is some(theirs)
          and mine.overall < theirs.overall
      }
    }
  }
  // Those who aren't placed come last.
  claim every j in 0..@lines.size {
    every i in 0..j { @lines[i].place is not none or @lines[j].place is none }
  }

// A place is one more than the number who beat that player, in the field or in their division.
spec fn is_place(place: Place?, entrant: Entrant, all: [Entrant], format: Format) -> Bool {
  rounds = entrant.rounds
  given = place else return not is_placed(rounds)
  is_placed(rounds)
    and is_countback(given.countback, entrant, all, format)
    and given.overall == 1 + all.count(other => beats(other.rounds, rounds, format))
    and match entrant.division {
      none => given.in_division is none
      some(own) => given.in_division
        == 1 + all.count(other => other.division == own and beats(other.rounds, rounds, format))
    }
}

// The step is the one against the best of those whom the player beats, if there are any.
spec fn is_countback(step: Step?, entrant: Entrant, all: [Entrant], format: Format) -> Bool {
  (step is none or any other in all { beats(entrant.rounds, other.rounds, format) })
    and every next in all {
      if beats(entrant.rounds, next.rounds, format) and every other in all {
        not (beats(entrant.rounds, other.rounds, format)
          and beats(other.rounds, next.rounds, format))
      } {
        step == competition_rules.deciding_step(entrant.rounds, next.rounds)
      }
    }
}

// Makes the sheet from all the cards that have been entered. The other arguments are the club's,
// and `players` has the same keys as the event's cards.
internal fn Sheet.of_event(
  event: Event,
  players: Map<Text, Player>,
  formula: Formula,
  conditions: Conditions,
) -> Sheet {
  claim result.is_of(event, players, formula, conditions)

  entered = event.cards.keys()
  so_far = entered.map(((_, round)) => round + 1).max() else 0
  keys = Set.of(entered.map(((key, _)) => key)).keys().sorted()
  entrants = keys.map(key => entrant_for(key, event, so_far, players, formula, conditions))
  prove every slot in entered { keys.has(slot.0) }
  prove every key in keys {
    any slot in entered { slot.0 == key }
  }

  prove every at in 0..keys.size {
    entrants[at].is_for(keys[at], event, so_far, players, formula, conditions)
  }

  sheet = Sheet.of(event.competition, so_far, entrants)
  prove every line in sheet.lines { entrants.has(line.entrant) }
  prove every entrant in entrants {
    any line in sheet.lines { line.entrant == entrant }
  }

  prove every key in keys {
    any line in sheet.lines {
      line.entrant.is_for(key, event, so_far, players, formula, conditions)
    }
  }

  sheet
}

// Says that the sheet runs through the last round that has a card, and that it has a line for each
// player who has one, and no other. The type's own claims are about their places.
internal spec fn Sheet.is_of(
  self,
  event: Event,
  players: Map<Text, Player>,
  formula: Formula,
  conditions: Conditions,
) -> Bool {
  (slots, so_far) = (event.cards.keys(), @rounds_so_far)
  @competition == event.competition
    and every slot in slots { slot.1 < so_far }
    and (so_far == 0 or any slot in slots { slot.1 == so_far - 1 })
    and @lines.size == Set.of(slots.map(slot => slot.0)).size
    and every slot in slots {
      any line in @lines {
        line.entrant.is_for(slot.0, event, so_far, players, formula, conditions)
      }
    }
    and every line in @lines {
      any slot in slots {
        line.entrant.is_for(slot.0, event, so_far, players, formula, conditions)
      }
    }
}

fn entrant_for(
  key: Text,
  event: Event,
  rounds_so_far: Size,
  players: Map<Text, Player>,
  formula: Formula,
  conditions: Conditions,
) -> Entrant {
  claim result.is_for(key, event, rounds_so_far, players, formula, conditions)

  player = players[key]
  morning_after = event.competition.dates[rounds_so_far - 1].day_number() + 1
  history = replay_to(player.cards, player.overrides, formula, morning_after, conditions)
  cards: List<Card?> = List.filled_by(rounds_so_far, round => event.cards.get((key, round)))
  Entrant.of(player.name, cards, history, event.competition)
}

// Says that this is what the player's entered cards come to, by the handicaps that they held.
spec fn Entrant.is_for(
  self,
  key: Text,
  event: Event,
  rounds_so_far: Size,
  players: Map<Text, Player>,
  formula: Formula,
  conditions: Conditions,
) -> Bool {
  player = players.get(key) else return false
  cards = range_list(0, rounds_so_far).map(round => event.cards.get((key, round)))
  career = career_of(player.cards, player.overrides, formula, conditions)
  @name == player.name and @follows_rules(cards, career, event.competition)
}

// Entrants who are level, or aren't placed, stay in the order given.
fn Sheet.of(competition: Competition, rounds_so_far: Size, entrants: [Entrant]) -> Sheet {
  proved require every each in entrants {
    is_outcome(each.outcome, each.rounds, competition.format)
      and if each.division is some(own) { 1 <= own <= competition.divisions.size + 1 }
  }

  claim result.competition == competition and result.rounds_so_far == rounds_so_far
  claim is_permutation(result.lines.map(line => line.entrant), entrants)

  field = Field.of(entrants.filter_map(entrant => entrant.merit()))
  divisions = List.filled_by(competition.divisions.size + 1, at => {
    Field.of(entrants.filter_map(entrant => entrant.merit_in(at + 1)))
  })

  prove every entrant in entrants {
    is_place(place_of(entrant, field, divisions), entrant, entrants, competition.format)
  } by {
    place_is_right(entrant, entrants, field, divisions, competition.format)
  }

  var lines = entrants.map(entrant => Line { entrant, place: place_of(entrant, field, divisions) })
  lines.sort_by(line => line.place?.overall else Int.max_value())
  spec listed = lines.map(line => line.entrant)
  prove is_permutation(listed, entrants)
  prove every line in lines {
    is_place(line.place, line.entrant, listed, competition.format)
  } by {
    order_is_ignored(line.place, line.entrant, listed, entrants, competition.format)
  }

  proof winners_come_first(lines, competition.format)
  Sheet { competition, rounds_so_far, lines }
}

fn Entrant.merit_in(self, division: Int) -> Merit? {
  if @division == division { @merit() } else { none }
}

fn place_of(entrant: Entrant, field: Field, divisions: [Field]) -> Place? {
  merit = try entrant.merit()
  Place {
    overall: field.place_of(merit),
    in_division: entrant.division.map(number => divisions[number - 1].place_of(merit)),
    countback: field.countback(merit),
  }
}
