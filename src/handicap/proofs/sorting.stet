// Why sorting the cards and splitting them into runs gives each day's cards, in the order given.
part of history

spec fn is_earlier(a: Card, b: Card) -> Bool { a.day() < b.day() }

spec fn dated(cards: [Card], day: Int) -> [Card] { cards.filter(card => card.day() == day) }

spec fn are_rising(runs: [[Card]]) -> Bool {
  every j in 0..runs.size {
    runs[j].size > 0
      and every i in 0..j { runs[i].size > 0 and runs[i][0].day() < runs[j][0].day() }
  }
}

proof fn runs_are_days(cards: [Card], morning: Int, played: [Card], runs: [[Card]]) {
  require played.sorted(is_earlier)
  require keeps_ties(played, cards.filter(card => card.day() < morning), is_earlier)
  require runs == played.chunks_by(card => card.day())

  claim are_rising(runs)
  claim every run in runs { run[0].day() < morning and run == dated(cards, run[0].day()) }
  claim every card in cards {
    card.day() >= morning or any run in runs { run[0].day() == card.day() }
  }

  earlier = cards.filter(card => card.day() < morning)
  runs_of_sorted(played)
  prove every run in runs { run[0].day() < morning and run == dated(cards, run[0].day()) } by {
    sorting_keeps_a_day(earlier, played, morning, run[0].day())
    filter_keeps_a_day(cards, morning, run[0].day())
  }
}

proof fn filter_keeps_a_day(cards: [Card], end: Int, day: Int) {
  require day < end

  claim dated(cards.filter(card => card.day() < end), day) == dated(cards, day)

  if cards.size > 0 { filter_keeps_a_day(cards[..cards.size - 1], end, day) }
}

proof fn runs_of_sorted(cards: [Card]) {
  spec runs = cards.chunks_by(card => card.day())

  require cards.sorted(is_earlier)
  decreases cards.size

  claim are_rising(runs)
  claim every run in runs { cards.has(run[0]) and run == dated(cards, run[0].day()) }
  claim every card in cards {
    any run in runs { run[0].day() == card.day() }
  }

  if cards.size > 0 {
    first = runs[0]
    rest = cards[first.size..]
    prove cards == first + rest
    prove runs == [first] + rest.chunks_by(card => card.day())
    prove every card in first { card.day() == cards[0].day() }
    prove rest.size == 0 or rest[0].day() > cards[0].day()
    prove every card in rest { card.day() > cards[0].day() }
    runs_of_sorted(rest)
    prove every run in runs { cards.has(run[0]) and run == dated(cards, run[0].day()) } by {
      filter_join(first, rest, card => card.day() == run[0].day())
      if run[0].day() == cards[0].day() {
        filter_all(first, card => card.day() == run[0].day())
        filter_none(rest, card => card.day() == run[0].day())
      } else {
        filter_none(first, card => card.day() == run[0].day())
      }
    }
  }
}

// A list has only one stable sort, so it's the one that gathers the cards a day at a time.
proof fn sorting_keeps_a_day(cards: [Card], sorted: [Card], end: Int, day: Int) {
  require sorted.sorted(is_earlier), keeps_ties(sorted, cards, is_earlier)
  require every card in cards { card.day() < end }

  claim dated(sorted, day) == dated(cards, day)

  sources = positions_by_day(cards, end)
  gathered = sources.map(at => cards[at])
  positions_are_stable(cards, end)
  gathering_keeps_a_day(cards, end, day)
  keeps_ties_by_indexes(gathered, cards, sources, is_earlier)
  stable_sorts_agree(sorted, gathered, cards, is_earlier)
}

// Returns the positions of the cards that are dated before `end`, a day at a time.
spec fn positions_by_day(cards: [Card], end: Int) -> [Int] {
  decreases max(end - before_the_calendar, 0)

  claim every at in result { 0 <= at < cards.size and cards[at].day() < end }
  claim result.size == cards.count(card => card.day() < end)

  if end <= before_the_calendar { return [] }
  positions_by_day(cards, end - 1) + positions_on(cards, end - 1)
}

spec fn positions_on(cards: [Card], day: Int) -> [Int] {
  claim every at in result { 0 <= at < cards.size and cards[at].day() == day }
  claim every j in 0..result.size {
    every i in 0..j { result[i] < result[j] }
  }

  claim every at in 0..cards.size {
    result.count_of(at) == if cards[at].day() == day { 1 } else { 0 }
  }

  claim result.size == cards.count(card => card.day() == day)
  claim result.map(at => cards[at]) == dated(cards, day)

  last = cards.last() else return []
  positions_on(cards[..cards.size - 1], day) + if last.day() == day { [cards.size - 1] } else { [] }
}

proof fn positions_are_stable(cards: [Card], end: Int) {
  spec sources = positions_by_day(cards, end)

  decreases max(end - before_the_calendar, 0)

  claim every at in 0..cards.size {
    sources.count_of(at) == if cards[at].day() < end { 1 } else { 0 }
  }

  claim every j in 0..sources.size {
    every i in 0..j {
      (cards[sources[i]].day(), sources[i]) < (cards[sources[j]].day(), sources[j])
    }
  }

  if end > before_the_calendar { positions_are_stable(cards, end - 1) }
}

proof fn gathering_keeps_a_day(cards: [Card], end: Int, day: Int) {
  decreases max(end - before_the_calendar, 0)

  claim dated(positions_by_day(cards, end).map(at => cards[at]), day)
    == if day < end { dated(cards, day) } else { [] }

  if end > before_the_calendar {
    gathering_keeps_a_day(cards, end - 1, day)
    earlier = positions_by_day(cards, end - 1).map(at => cards[at])
    prove positions_by_day(cards, end).map(at => cards[at]) == earlier + dated(cards, end - 1)
    if day == end - 1 {
      filter_all(dated(cards, end - 1), card => card.day() == day)
    } else {
      filter_none(dated(cards, end - 1), card => card.day() == day)
    }
  }
}
