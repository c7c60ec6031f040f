// A competition's result sheet: each entrant's rounds, and where they leave them.
import ./card { Card }
import ./competition { Competition, Format }
import ./history { History }
import ./ranking { Field, Merit, Step }
import ./scoring { Played }
import ./tenths { Tenths }

pub type Outcome = finished(total: Int, merit: Merit) | no_handicap | no_return

// All that one player did, which doesn't depend on anyone else's scores.
pub data Entrant {
  name: Text,
  // There's one for each round so far, which is none if they missed it.
  rounds: List<Played?>,
  outcome: Outcome,
  // This is none if there are no divisions, or they had no handicap on the first round's morning.
  division: Int?,
  // What they hold on the morning after the last round so far.
  new_handicap: Tenths?,
}

// `cards` has their card, if any, for each round so far, and `history` runs to the morning after.
internal fn Entrant.of(
  name: Str,
  cards: [Card?],
  history: History,
  competition: Competition,
) -> Entrant {
  require 1 <= cards.size <= competition.dates.size

  rounds = List.filled_by(cards.size, round => {
    held = history.timeline.held_on(competition.dates[round].day_number())
    cards[round].map(card => scoring.score(card, held, competition, history.formula.standard_slope))
  })

  first_held = history.timeline.held_on(competition.dates[0].day_number())
  Entrant {
    name,
    rounds,
    outcome: outcome_of(rounds, competition.format),
    division: if first_held is some(held) { competition.division_of(held) } else { none },
    new_handicap: history.handicap(),
  }
}

fn outcome_of(rounds: [Played?], format: Format) -> Outcome {
  require rounds.size >= 1

  if rounds.any(round => round is some(played) and played.held is none) { return :no_handicap }

  var total = 0
  for round in rounds { total += round?.score() else return :no_return }
  last_holes = rounds[rounds.size - 1]?.holes else return :no_return
  :finished(total, Merit.of(format, total, last_holes))
}

fn Entrant.merit(self) -> Merit? {
  if @outcome is :finished(_, merit) { merit } else { none }
}

pub data Place {
  overall: Int,
  in_division: Int?,
  // The step by which they beat the next place down, if their totals were the same.
  countback: Step?,
}

// An entrant has a place if their outcome is `finished`.
pub data Line { entrant: Entrant, place: Place? }

pub type Sheet {
  pub readonly competition: Competition,
  // This is 0, and there are no lines, until a card is entered.
  pub readonly rounds_so_far: Size,
  // The best comes first, and those who aren't placed come last.
  pub readonly lines: List<Line>,
}

// Entrants who are level, or aren't placed, stay in the order given.
internal fn Sheet.of(competition: Competition, rounds_so_far: Size, entrants: [Entrant]) -> Sheet {
  field = Field.of(entrants.filter_map(entrant => entrant.merit()))
  divisions = List.filled_by(competition.divisions.size + 1, at => {
    Field.of(entrants.filter_map(entrant => entrant.merit_in(at + 1)))
  })

  var lines = entrants.map(entrant => Line { entrant, place: place_of(entrant, field, divisions) })
  lines.sort_by(line => line.place?.overall else Int.max_value())
  Sheet { competition, rounds_so_far, lines }
}

fn Entrant.merit_in(self, division: Int) -> Merit? {
  if @division == division { @merit() } else { none }
}

fn place_of(entrant: Entrant, field: Field, divisions: [Field]) -> Place? {
  merit = try entrant.merit()
  Place {
    overall: field.place_of(merit),
    in_division: entrant.division.map(number => divisions[number - 1].place_of(merit)),
    countback: field.countback(merit),
  }
}
