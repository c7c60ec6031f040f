// A player's recent results, and the partial rounds that are waiting to become one.
import ./card { Worth, exact_worth }
import ./course { full_round }
import ./formula { Formula }
import ./rules { Ledger }
import ./tenths { Tenths, nearest, scaled }

// What 18 holes were worth.
pub data Result {
  // The rounds that it came from, by their positions in the player's history.
  rounds: List<Size>,
  differential: Tenths,
  // The cut that this result earned, if it was exceptional.
  earned_cut: Tenths = 0.0,
  // The total of the cuts that were earned while it was recent, including its own.
  cuts: Tenths = 0.0,
}

pub fn Result.value(self) -> Tenths {
  claim result.units == exact_value(self)

  @differential - @cuts
}

pub spec fn exact_value(entry: Result) -> Int { entry.differential.units - entry.cuts.units }

pub spec fn exact_result(entry: Result) -> rules.Result {
  rules.Result {
    rounds: entry.rounds,
    differential: entry.differential.units,
    earned_cut: entry.earned_cut.units,
    cuts: entry.cuts.units,
  }
}

// Returns the position of the last round that went into it.
pub fn Result.completed_by(self) -> Size { @rounds[@rounds.size - 1] }

// Partial rounds that don't yet add up to 18 holes.
pub data Waiting { rounds: List<Size> = [], holes: Int = 0, differential: Tenths = 0.0 }

// Returns the result that this round completes, if any. A full round is a result by itself. Partial
// rounds are joined as soon as they reach 18 holes, and are scaled down to 18 if they pass that.
fn Waiting.join(edit self, position: Size, round: Worth) -> Result? {
  // The round ends up in exactly one place, and so does each one that was waiting.
  claim match result {
    none => @rounds == old @rounds + [position]
    some(joined) if round.holes_played == full_round =>
      joined.rounds == [position] and self == old self
    some(joined) => joined.rounds == old @rounds + [position] and @rounds.is_empty()
  }

  // A joined result is the total of its rounds, scaled to 18 holes and rounded once.
  claim if result is some(joined) and round.holes_played != full_round {
    joined.differential.units == nearest(
      (old @differential.units + round.differential.units) * full_round,
      old @holes + round.holes_played,
    )
  }

  claim (result is none)
    == (round.holes_played != full_round and old @holes + round.holes_played < full_round)

  if round.holes_played == full_round {
    return Result { rounds: [position], differential: round.differential }
  }

  @rounds.push(position)
  @holes += round.holes_played
  @differential += round.differential
  if @holes < full_round { return none }

  joined = replace(edit self, Waiting {})
  Result {
    rounds: joined.rounds,
    differential: scaled(joined.differential, full_round, joined.holes),
  }
}

pub type Record {
  // The oldest comes first.
  pub readonly recent: List<Result> = [],
  pub readonly waiting: Waiting = Waiting {},
  pub readonly rounds_seen: Size = 0,
  // The results that are no longer recent. Only claims need them, so they aren't stored.
  pub readonly dropped: ProofOnly<List<Result>> = proof_only([]),
}
  // No round is lost or counted twice.
  claim every position: Size {
    places_of(position, @dropped + @recent, @waiting) == if position < @rounds_seen { 1 } else { 0 }
  }

// Counts the times that a round is in one of these results, or is waiting.
pub spec fn places_of(position: Size, results: [Result], waiting: Waiting) -> Int {
  results.sum(entry => entry.rounds.count_of(position)) + waiting.rounds.count_of(position)
}

pub spec fn Record.ledger(self) -> Ledger { ledger_of(@dropped + @recent, @waiting, @rounds_seen) }

spec fn ledger_of(results: [Result], waiting: Waiting, rounds_seen: Int) -> Ledger {
  Ledger {
    results: results.map(exact_result),
    waiting: rules.Waiting {
      rounds: waiting.rounds,
      holes: waiting.holes,
      differential: waiting.differential.units,
    },
    rounds_seen,
  }
}

// Says that it holds as many results as the formula looks at, or else all that there have been.
pub spec fn Record.fits(self, formula: Formula) -> Bool {
  @recent.size == min(@dropped.size + @recent.size, formula.recent)
}

pub fn Record.new() -> Record { Record {} }

// Adds one day's rounds, in the order that they were played. A result is exceptional if it's far
// enough below `cut_against`, and none is if that's none. Returns the new results, as they were
// before the day's cuts, including any that have already dropped out.
pub fn Record.add_day(
  edit self,
  rounds: [Worth],
  cut_against: Tenths?,
  formula: Formula,
) -> List<Result> {
  proved require @fits(formula)

  claim @fits(formula)
  claim @ledger()
    == (old self).ledger().after_day(rounds.map(exact_worth), cut_against?.units, formula)
  claim result.size == @ledger().results.size - (old self).ledger().results.size
  claim @rounds_seen == old @rounds_seen + rounds.size

  spec before = @ledger()
  first_new = @recent.size
  var cuts = Tenths(0)
  for at, round in rounds {
    invariant @dropped == old @dropped and @rounds_seen == old @rounds_seen + at
    invariant @recent.size >= old @recent.size
    invariant cuts.units == @recent[old @recent.size..].sum(entry => entry.earned_cut.units)
    invariant ledger_of(@dropped + @recent, @waiting, @rounds_seen)
      == before.with_rounds(rounds[..at].map(exact_worth), cut_against?.units, formula)
    invariant every position: Size {
      places_of(position, @dropped + @recent, @waiting)
        == if position < @rounds_seen { 1 } else { 0 }
    }

    if @waiting.join(@rounds_seen, round) is some(completed) {
      earned_cut = cut_against.map(held => formula.cut_for(completed.differential, held)) else 0.0
      @recent.push(Result { ..completed, earned_cut })
      cuts += earned_cut
    }

    @rounds_seen += 1
  }

  new_results = copy @recent[first_new..]

  spec all = @dropped + @recent
  if @recent.size > formula.recent {
    @dropped = proof_only(@dropped + @recent[..@recent.size - formula.recent])
    @recent.remove_range(0, @recent.size - formula.recent)
  }

  prove @dropped + @recent == all

  // This waits for the end of the day, so that it covers the rounds after the exceptional one too.
  for edit entry in @recent { entry.cuts += cuts }

  new_results
}
