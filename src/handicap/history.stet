// Replays one player's cards, a day at a time, into the handicaps that they held.
part proofs/history, proofs/later, proofs/sorting

import time { Date }
import ./average
import ./card { Card, Round, Worth, exact_worth }
import ./committee { Override, Overrides }
import ./conditions { Adjustment, Conditions }
import ./course { Course }
import ./formula { Formula }
import ./limits
import ./record { Record, Result, exact_result, exact_value }
import ./rules { Career, Ledger }
import ./tenths { Tenths }
import ./timeline { Basis, Day, Limits, Revision, Timeline, before_the_calendar }

// All that had happened to a player by the morning of `today`.
pub type History {
  pub readonly formula: Formula,
  pub readonly overrides: Overrides,
  pub readonly conditions: Conditions,
  pub readonly today: Day,
  pub readonly timeline: Timeline,
  // In the order that they were played.
  pub readonly rounds: List<Round>,
  pub readonly record: Record,
  // The first morning by which there were `low_after` results, if there has been one.
  low_since: Day?,
  // All that `replay` was given. Only claims need them, so they aren't stored.
  pub readonly cards: ProofOnly<List<Card>>,
}
  claim @today >= before_the_calendar
  // The results, and every morning's handicap, are just what rules.stet makes of the cards.
  claim @record.ledger() == career_of(@cards, @overrides, @formula, @conditions).ledger_on(@today)
  claim every day: Day {
    if day <= @today {
      @timeline.held_on(day)?.units
        == career_of(@cards, @overrides, @formula, @conditions).held_on(day)
    }
  }
  claim every revision in @timeline.revisions { revision.day <= @today }
  claim if @low_since is some(first) { before_the_calendar <= first <= @today }
  claim every day in before_the_calendar..=@today {
    career_of(@cards, @overrides, @formula, @conditions).has_enough_for_low(day)
      == (@low_since is some(first) and first <= day)
  }
  // A new result brings a revision, even if that leaves the handicap as it was.
  claim every day in before_the_calendar + 1..=@today {
    career = career_of(@cards, @overrides, @formula, @conditions)
    if career.set_on(day) is none and career.revised_by(day, career.ledger_on(day)) is not none {
      any revision in @timeline.revisions { revision.day == day }
    }
  }
  // So does the start of an override, even one that fixes the handicap where it was.
  claim every each in @overrides.all {
    if each.first_day() <= @today and each.covers(each.first_day()) {
      any revision in @timeline.revisions {
        revision.day == each.first_day() and revision.basis is :committee(_)
      }
    }
  }
  // Each revision gives the true reason for it.
  claim every revision in @timeline.revisions {
    career = career_of(@cards, @overrides, @formula, @conditions)
    is_explained(revision, career, career.ledger_on(revision.day))
  }
  // The record, whose own claim is that it has each round just once, has seen all of the rounds.
  claim @record.rounds_seen == @rounds.size and @record.fits(@formula)
  // A result's positions lead to the cards that it came from.
  claim @rounds.map(round => round.card)
    == career_of(@cards, @overrides, @formula, @conditions).cards_before(@today)
  // Every round was judged by the handicap that was held on the morning of its day, and has the
  // adjustment for its own course and day.
  claim every round in @rounds {
    round.card.day() < @today
      and round == round.card.score(
        @timeline.held_on(round.card.day()),
        @formula,
        @conditions.on(round.card.course, round.card.day()),
      )
  }
  // While an override is in force, its handicap is the one that's held.
  claim every each in @overrides.all {
    every day: Day {
      if day <= @today and each.covers(day) { @timeline.held_on(day) == each.handicap }
    }
  }
  // At any other time, no handicap is more than the cap above one that was held recently, unless
  // that was before there were `low_after` results, or the low has been reset since.
  claim every day: Day {
    if day <= @today
        and @overrides.all.all(each => not each.covers(day))
        and @timeline.held_on(day) is some(held) {
      every earlier: Day {
        if day - @formula.low_days <= earlier < day
            and career_of(@cards, @overrides, @formula, @conditions).has_enough_for_low(earlier)
            and not rules.is_reset(@overrides.all, earlier, day - 1)
            and @timeline.held_on(earlier) is some(before) {
          held <= before + @formula.hard_cap
        }
      }
    }
  }

pub spec fn History.career(self) -> Career { career_of(@cards, @overrides, @formula, @conditions) }

pub spec fn career_of(
  cards: [Card],
  overrides: Overrides,
  formula: Formula,
  conditions: Conditions,
) -> Career {
  Career { cards, overrides: overrides.all, formula, conditions }
}

spec fn is_explained(revision: Revision, career: Career, ledger: Ledger) -> Bool {
  (day, formula) = (revision.day, career.formula)
  if day <= before_the_calendar { return false }

  recent = ledger.recent(formula)
  low = career.low_on(day - 1)
  is_due = career.set_on(day) is none and career.revised_by(day, ledger) == revision.handicap.units
  match revision.basis {
    :results(best, applied) => is_due and applied.low?.units == low and best.is_of(recent, formula)
    :carried(applied) =>
      is_due and applied.low?.units == low and rules.pick_for(formula, recent.size) is none
    :committee(reason) => any each in career.overrides {
      each.from.day_number() == day and each.handicap == revision.handicap and each.reason == reason
    }
  }
}

// Replays the cards that are dated before `morning`. They can be in any order, except that those of
// one day are taken to have been played in the order given.
pub fn replay(
  cards: [Card],
  overrides: Overrides,
  formula: Formula,
  morning: Date,
  conditions: Conditions = Conditions.new(),
) -> History {
  claim result.cards == cards
    and result.formula == formula
    and result.overrides == overrides
    and identical(result.conditions, conditions)
    and result.today == morning.day_number()
  claim is_permutation(
    result.rounds.map(round => round.card),
    cards.filter(card => card.day() < morning.day_number()),
  )

  replay_to(cards, overrides, formula, morning.day_number(), conditions)
}

// This takes a day, since the morning after the calendar's last has no date.
internal fn replay_to(
  cards: [Card],
  overrides: Overrides,
  formula: Formula,
  morning: Day,
  conditions: Conditions,
) -> History {
  require morning >= before_the_calendar

  claim result.cards == cards
    and result.formula == formula
    and result.overrides == overrides
    and identical(result.conditions, conditions)
    and result.today == morning
  claim is_permutation(
    result.rounds.map(round => round.card),
    cards.filter(card => card.day() < morning),
  )

  var history = History {
    formula,
    overrides,
    conditions,
    today: before_the_calendar,
    timeline: Timeline.new(),
    rounds: [],
    record: Record.new(),
    low_since: if formula.low_after == 0 { before_the_calendar } else { none },
    cards: proof_only(cards),
  }

  played = cards.filter(card => card.day() < morning).sorted_by(card => card.day())
  days = played.chunks_by(card => card.day())
  proof runs_are_days(cards, morning, played, days)
  for at, days_cards in days {
    invariant history.rounds.map(round => round.card) == days[..at].flat_map(run => run)
    invariant history.cards == cards
      and history.formula == formula
      and history.overrides == overrides
      and identical(history.conditions, conditions)
    invariant history.today == if at == 0 { before_the_calendar } else { days[at - 1][0].day() + 1 }

    history.wait_until(days_cards[0].day())
    history.play_day(days_cards)
  }

  history.wait_until(morning)
  history
}

// Returns this morning's handicap.
pub fn History.handicap(self) -> Tenths? { @timeline.held_on(@today) }

// Returns the low that would limit a revision tomorrow morning, or none if no morning counts.
pub fn History.recent_low(self) -> Tenths? {
  claim result?.units == @career().low_on(@today)

  proof lowest_is_least(@career(), @today, @today)
  var first = max(@today + 1 - @formula.low_days, try @low_since)
  if @overrides.last_reset(@today) is some(reset) { first = max(first, reset) }
  @timeline.lowest(first, @today)
}

// Returns the handicap that would be held tomorrow, if this were today's only round.
internal fn History.handicap_after(self, round: Worth) -> Tenths? {
  claim result?.units == @career().held_after(@today, exact_worth(round))

  (_, revision) = @outcome_of([round])
  revision?.handicap else @handicap()
}

// Moves on to the morning of `day`, with no golf played.
fn History.wait_until(edit self, day: Day) {
  require day >= @today
  proved require every card in @cards { card.day() < @today or card.day() >= day }

  claim @today == day and @cards == old @cards
  claim @formula == old @formula and @overrides == old @overrides and @rounds == old @rounds
  claim identical(@conditions, old @conditions)

  while @today < day {
    @skip_quiet_days(day)
    if @today < day { @play_day([]) }
  }
}

// Moves on toward `limit`, for as long as no override starts or ends.
fn History.skip_quiet_days(edit self, limit: Day) {
  require limit >= @today
  proved require every card in @cards { card.day() < @today or card.day() >= limit }

  prove every later: Day {
    if later >= @today { @timeline.held_on(later) == @timeline.held_on(@today) }
  }

  through = @overrides.unchanged_through(@today, limit)
  proof quiet_days_change_nothing(@career(), @today, through)
  @today = through
}

// Scores today's cards, and moves on to tomorrow morning.
fn History.play_day(edit self, cards: [Card]) {
  proved require cards == @career().cards_on(@today)

  claim @today == old @today + 1 and @cards == old @cards
  claim @formula == old @formula and @overrides == old @overrides
  claim identical(@conditions, old @conditions)
  claim @rounds.map(round => round.card) == (old @rounds).map(round => round.card) + cards

  held = @handicap()
  rounds = cards.map(card => card.score(held, @formula, @conditions.on(card.course, @today)))
  (record, revision) = @outcome_of(rounds.map(round => round.worth()))
  prove rounds.map(round => round.worth()).map(exact_worth) == cards.map(
    card => rules.scored(card, held?.units, @career().adjustment(card.course, @today), @formula)
  )
  prove record.ledger() == @career().ledger_on(@today + 1)
  prove (revision?.handicap else held)?.units == @career().held_on(@today + 1)
  prove @career().has_enough_for_low(@today + 1) == (record.recent.size >= @formula.low_after)
  prove if @career().has_enough_for_low(@today) { @career().has_enough_for_low(@today + 1) }

  if revision is some(due) { @timeline.add(due) }
  @record = record
  @rounds.extend(rounds)
  @today += 1

  // `low_after` is at most `recent`, so the results that have dropped out needn't be counted.
  if @low_since is none and @record.recent.size >= @formula.low_after { @low_since = @today }
}

// Returns the record that playing these rounds today would leave, and the revision that would then
// be due tomorrow morning.
fn History.outcome_of(self, rounds: [Worth]) -> (Record, Revision?) {
  claim result.0.ledger() == @career().ledger_after(@today, rounds.map(exact_worth))
  claim result.0.fits(@formula) and result.0.rounds_seen == @record.rounds_seen + rounds.size
  claim @follows_rules(result.1, result.0.ledger()) and @keeps_cap(result.1)

  // The committee's figure can't respond to a cut, so each good round would earn another. That goes
  // for one that's carried on for lack of results, too.
  is_from_results =
    @overrides.in_force(@today) is none and @formula.pick_for(@record.recent.size) is not none
  cut_against = if is_from_results { @handicap() } else { none }

  var record = copy @record
  new_results = record.add_day(rounds, cut_against, @formula)
  revision = @tomorrows_revision(record, new_results)
  (record, revision)
}

fn History.tomorrows_revision(self, record: Record, new_results: [Result]) -> Revision? {
  proved require record.fits(@formula)
  proved require new_results.size == record.ledger().results.size - @record.ledger().results.size

  claim @follows_rules(result, record.ledger())
  claim @keeps_cap(result)

  prove record.recent.map(exact_result) == record.ledger().recent(@formula)
  prove record.recent.map(exact_value) == record.ledger().recent_values(@formula)

  day = @today + 1
  exceptional = new_results.filter(entry => entry.earned_cut > 0)
  if @overrides.in_force(day) is some(set) {
    if set.first_day() < day { return none }
    return Revision { day, handicap: set.handicap, basis: :committee(set.reason), exceptional }
  }

  ending = @overrides.in_force(@today)
  if new_results.is_empty() and ending is none { return none }

  best = average.of_best(record.recent, @formula)
  proposed = try (best?.value else ending?.handicap)
  low = @recent_low()
  limited = limits.apply(proposed, low, @formula)
  applied = Limits { low, brake: limited.brake }
  basis: Basis = if best is some(found) { :results(found, applied) } else { :carried(applied) }
  Revision { day, handicap: limited.handicap, basis, exceptional }
}

// Says that this is the revision, if any, that's due tomorrow if today's golf leaves `ledger`.
spec fn History.follows_rules(self, revision: Revision?, ledger: Ledger) -> Bool {
  (career, day) = (@career(), @today + 1)
  next = career.set_on(day) else career.revised_by(day, ledger) else career.held_on(@today)
  (revision?.handicap else @timeline.held_on(@today))?.units == next and match revision {
    some(due) => due.day == day and is_explained(due, career, ledger)
    none => (career.set_on(day) is not none or career.revised_by(day, ledger) is none)
      and career.overrides.all(each => each.first_day() != day or not each.covers(day))
  }
}

// Says that tomorrow's handicap is the committee's, or else within the cap above each one that
// counts toward the low.
spec fn History.keeps_cap(self, revision: Revision?) -> Bool {
  next = (revision?.handicap else @timeline.held_on(@today)) else return true
  @career().set_on(@today + 1) is not none or every day: Day {
    if @career().counts(day, @today) and @timeline.held_on(day) is some(before) {
      next <= before + @formula.hard_cap
    }
  }
}
