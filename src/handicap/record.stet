// A player's recent results.
import ./tenths { Tenths }

// What 18 holes were worth.
pub data Result {
  // The rounds that it came from, by their positions in the player's history.
  rounds: List<Size>,
  differential: Tenths,
}

pub fn Result.value(self) -> Tenths { @differential }
