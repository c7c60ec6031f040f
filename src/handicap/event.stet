// A competition that the club has accepted, and which card fills each player's rounds of it.
// Players and courses are known here by their `name_key`.
import time { Date }
import ./card { Card }
import ./competition { Competition }
import ./names { name_key }

internal type Event {
  internal readonly competition: Competition,
  internal readonly course_keys: Set<Text>,
  // By the player's key and the round, from 0. Each is also among that player's own cards.
  internal readonly cards: Map<(Text, Size), Card> = Map(),
}

internal type Refusal = wrong_course | wrong_date | no_free_round

internal fn Event.new(take competition: Competition) -> Event {
  course_keys = Set.of(competition.courses.map(name_key))
  Event { competition, course_keys }
}

// Returns the round that the player's next card from this date and course would fill.
internal fn Event.next_round(self, key: Text, date: Date, course_key: Text) -> Size fails Refusal {
  claim if succeeds {
    @is_first_free(result, key, date) and @course_keys.has(course_key)
  }

  if not @course_keys.has(course_key) { fail :wrong_course }
  if not @competition.dates.has(date) { fail :wrong_date }
  for round, played_on in @competition.dates {
    if played_on == date and not @cards.has((key, round)) { return round }
  }

  fail :no_free_round
}

internal fn Event.fill(edit self, key: Text, round: Size, take card: Card) {
  @cards[(key, round)] = card
}

// Says that this is the first round on that date for which the player has no card.
internal spec fn Event.is_first_free(self, round: Size, key: Text, date: Date) -> Bool {
  @competition.dates.get(round) == date
    and not @cards.has((key, round))
    and every earlier in 0..round {
      @competition.dates[earlier] != date or @cards.has((key, earlier))
    }
}

// Says that the card has filled the player's first free round on that date, and that every other
// entry is as it was.
internal spec fn Event.has_filled(self, before: Event, key: Text, date: Date, card: Card?) -> Bool {
  @competition == before.competition and any round in 0..before.competition.dates.size {
    before.is_first_free(round, key, date) and every slot: (Text, Size) {
      is_filled = slot.0 == key and slot.1 == round
      @cards.get(slot) == if is_filled { card } else { before.cards.get(slot) }
    }
  }
}

internal spec fn Event.has_played_every_hole(self, key: Text, rounds: Size) -> Bool {
  every round in 0..rounds {
    @cards.get((key, round)) is some(card) and not card.scores.has(:not_played)
  }
}
