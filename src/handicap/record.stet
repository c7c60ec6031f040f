// A player's recent results, and the partial rounds that are waiting to become one.
import ./card { Round }
import ./course { full_round }
import ./formula { Formula }
import ./tenths { Tenths, scaled }

// What 18 holes were worth.
pub data Result {
  // The rounds that it came from, by their positions in the player's history.
  rounds: List<Size>,
  differential: Tenths,
}

pub fn Result.value(self) -> Tenths { @differential }

// Partial rounds that don't yet add up to 18 holes.
pub data Waiting { rounds: List<Size> = [], holes: Int = 0, differential: Tenths = 0.0 }

// Returns the result that this round completes, if any. A full round is a result by itself. Partial
// rounds are joined as soon as they reach 18 holes, and are scaled down to 18 if they pass that.
fn Waiting.join(edit self, position: Size, round: Round) -> Result? {
  // The round ends up in exactly one place, and so does each one that was waiting.
  claim match result {
    none => @rounds == old @rounds + [position]
    some(joined) if round.holes_played == full_round =>
      joined.rounds == [position] and self == old self
    some(joined) => joined.rounds == old @rounds + [position] and @rounds.is_empty()
  }

  claim (result is none)
    == (round.holes_played != full_round and old @holes + round.holes_played < full_round)

  if round.holes_played == full_round {
    return Result { rounds: [position], differential: round.differential }
  }

  @rounds.push(position)
  @holes += round.holes_played
  @differential += round.differential
  if @holes < full_round { return none }

  joined = replace(edit self, Waiting {})
  Result {
    rounds: joined.rounds,
    differential: scaled(joined.differential, full_round, joined.holes),
  }
}

pub type Record {
  // The oldest comes first.
  pub readonly recent: List<Result> = [],
  pub readonly waiting: Waiting = Waiting {},
  rounds_seen: Size = 0,
}

pub fn Record.new() -> Record { Record {} }

// Adds one day's rounds, in the order that they were played. Returns whether that made a new
// result.
pub fn Record.add_day(edit self, rounds: [Round], formula: Formula) -> Bool {
  var has_new_result = false
  for round in rounds {
    if @waiting.join(@rounds_seen, round) is some(completed) {
      @recent.push(completed)
      has_new_result = true
    }

    @rounds_seen += 1
  }

  if @recent.size > formula.recent { @recent.remove_range(0, @recent.size - formula.recent) }
  has_new_result
}
