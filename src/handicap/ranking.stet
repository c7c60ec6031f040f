// Who beats whom in a competition, and the places that follow.
import ./competition { Format }

// The figures that decide a place, in the order that they're compared. The lower merit wins, so
// Stableford points are negated.
pub data Merit { total: Int, last_round: Int, last_9: Int, last_6: Int, last_3: Int, last_1: Int }

Merit is Ordered

// `holes` has the nets or points of the last round so far.
pub fn Merit.of(format: Format, total: Int, holes: [Int]) -> Merit {
  sign = match format {
    :medal => 1
    :stableford => -1
  }

  Merit {
    total: sign * total,
    last_round: sign * holes.sum(),
    last_9: sign * holes.last_items(9).sum(),
    last_6: sign * holes.last_items(6).sum(),
    last_3: sign * holes.last_items(3).sum(),
    last_1: sign * holes.last_items(1).sum(),
  }
}

pub table Step | title: Str {
  last_round   | "last round"
  last_9       | "last 9"
  last_6       | "last 6"
  last_3       | "last 3"
  last_1       | "last 1"
}

// Returns the step of the countback that separates the two, or none if the total does or they tie.
internal fn Merit.deciding_step(self, other: Merit) -> Step? {
  if @total != other.total { return none }
  if @last_round != other.last_round { return :last_round }
  if @last_9 != other.last_9 { return :last_9 }
  if @last_6 != other.last_6 { return :last_6 }
  if @last_3 != other.last_3 { return :last_3 }
  if @last_1 != other.last_1 { return :last_1 }
  none
}

// The merits of all who are placed, in a competition or in one of its divisions.
pub type Field { pub readonly best_first: List<Merit> }
  claim every j in 0..@best_first.size {
    every i in 0..j { @best_first[i] <= @best_first[j] }
  }

pub fn Field.of(merits: [Merit]) -> Field {
  claim is_permutation(result.best_first, merits)

  Field { best_first: merits.sorted() }
}

// Players who are level share a place, and the next one skips.
pub fn Field.place_of(self, merit: Merit) -> Int {
  claim result == 1 + @best_first.count(other => other < merit)

  1 + @best_first.partition_point(other => other < merit)
}

// Returns the step by which this merit beats the next place down, if that took a countback.
pub fn Field.countback(self, merit: Merit) -> Step? {
  claim if @best_first.all(other => other <= merit) { result is none }
  claim every next in @best_first {
    if merit < next and @best_first.all(other => other <= merit or next <= other) {
      result == merit.deciding_step(next)
    }
  }

  next = try @best_first.get(@best_first.partition_point(other => other <= merit))
  merit.deciding_step(next)
}
