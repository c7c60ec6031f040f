// The score that a player needs next time to keep their handicap from rising.
part proofs/better_scores, proofs/target

import time { Date }
import ./card { Card, Worth, differential, hole_caps }
import ./committee { Overrides }
import ./conditions { Conditions }
import ./course { Course }
import ./formula { Formula }
import ./history { History, agree_before, later_changes_no_handicap, replay }
import ./rules { Career, Ledger, Scored, highest_score, whole_round }
import ./tenths { nearest }
import ./timeline { before_the_calendar }

// Scores are adjusted ones, which are totaled after each hole has been capped.
pub type Target =
  | at_most(Int)
  // Even a card with every hole at its cap keeps the handicap.
  | any_score
  // Even a card of holes in one doesn't.
  | out_of_reach
  // Tomorrow's handicap doesn't depend on today's golf.
  | set_by_committee
  | no_handicap

// Returns the target for one round of all this course's holes, played on the history's `today`. It
// allows for any conditions that have been entered for that course and day.
pub fn on_course(history: History, course: Course) -> Target {
  spec best = course.holes()
  spec worst = highest_score(course, history.handicap()?.units, history.formula)
  spec career = history.career()
  spec today = history.today
  claim (result is :no_handicap) == (history.handicap() is none)
  claim match result {
    :at_most(needed) => best <= needed < worst
      and not career.is_kept(today, course, needed + 1)
      and every score in best..=needed { career.is_kept(today, course, score) }
    :any_score => every score in best..=worst { career.is_kept(today, course, score) }
    :out_of_reach => not career.is_kept(today, course, best)
    :set_by_committee => history.overrides.all.any(each => each.covers(history.today + 1))
    :no_handicap => true
  }

  if history.handicap() is none { return :no_handicap }
  if history.overrides.in_force(history.today + 1) is not none { return :set_by_committee }

  // Each score goes through the replay's own step, so the target allows for the result that drops
  // out, a waiting partial round, a cut and the brakes.
  var kept = course.holes(), lost = hole_caps(course, history.handicap(), history.formula).sum()
  if not keeps(history, course, kept) { return :out_of_reach }
  if keeps(history, course, lost) {
    proof lower_scores_keep_it(career, today, course, lost)
    return :any_score
  }

  // A better score never gives a higher handicap, so the target is between the two. No try is more
  // than twice a score that keeps it, so a high hole cap doesn't make the search longer.
  while lost - kept > 1 {
    invariant best <= kept < lost <= worst
    invariant career.is_kept(today, course, kept) and not career.is_kept(today, course, lost)

    score = min((kept + lost) / 2, 2 * kept)
    if keeps(history, course, score) { kept = score } else { lost = score }
  }

  proof lower_scores_keep_it(career, today, course, kept)
  :at_most(kept)
}

// A player is given a target from a replay of `cards`. They play all of a course's holes that day,
// and the next morning `later_cards` are replayed, which add just that `card`.
pub proof fn a_real_card_does_as_told(
  cards: [Card],
  later_cards: [Card],
  card: Card,
  next_morning: Date,
  overrides: Overrides,
  formula: Formula,
  conditions: Conditions,
) {
  spec before = replay(cards, overrides, formula, card.date, conditions)
  spec after = replay(later_cards, overrides, formula, next_morning, conditions)
  spec adjustment = before.career().adjustment(card.course, card.day())
  spec score = rules.adjusted_score(card, before.handicap()?.units, formula)

  require next_morning.day_number() == card.day() + 1
  require later_cards.filter(each => each.day() < card.day())
    == cards.filter(each => each.day() < card.day())
  require later_cards.filter(each => each.day() == card.day()) == [card]
  require not card.scores.has(:not_played)

  claim if before.handicap() is some(today) {
    after.handicap() is some(tomorrow) and match on_course(before, card.course) {
      :at_most(needed) => (tomorrow <= today) == (score <= needed)
      :any_score => tomorrow <= today
      :out_of_reach => tomorrow > today
      :set_by_committee => after.career().set_on(after.today) == tomorrow.units
      :no_handicap => false
    }
  }

  one_more_card(before.career(), after.career(), card)
  whole_card(card, before.handicap()?.units, adjustment, formula)

  // The new replay gives just what the target supposed that this score would.
  prove after.handicap()?.units
    == before.career().held_after(card.day(), whole_round(card.course, score, adjustment, formula))

  if on_course(before, card.course) is :at_most(needed) and score > needed {
    lower_is_no_worse(before.career(), before.today, card.course, needed + 1, score)
  }

  lower_is_no_worse(before.career(), before.today, card.course, card.course.holes(), score)
  prove if on_course(before, card.course) is :out_of_reach {
    not before.career().is_kept(before.today, card.course, score)
  }
}

fn keeps(history: History, course: Course, score: Int) -> Bool {
  claim result == history.career().is_kept(history.today, course, score)

  adjustment = history.conditions.on(course, history.today)
  round = Worth {
    holes_played: course.holes(),
    differential: differential(
      course,
      course.holes(),
      score - course.par(),
      adjustment,
      history.formula,
    ),
  }

  history.handicap() is some(today)
    and history.handicap_after(round) is some(tomorrow)
    and tomorrow <= today
}
