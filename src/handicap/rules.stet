// The formula in README.md, step by step, as definitions for claims. None of this is built. The
// code is proved to agree with it, so it mustn't call the code's own arithmetic.
//
// Handicaps, differentials and cuts are Ints here, which count tenths.
import ./card { Card, Score }
import ./committee { Override }
import ./conditions { Conditions }
import ./course { Course }
import ./formula { Cut, Formula, Pick }
import ./tenths { nearest }
import ./timeline { before_the_calendar }

spec fn rating_less_par(course: Course) -> Int { course.rating.units - 10 * course.pars.sum() }

// Says that the rating is within a stroke of par for each hole that's listed.
pub spec fn has_possible_rating(course: Course) -> Bool {
  -10 * course.pars.size <= rating_less_par(course) <= 10 * course.pars.size
}

// Step 1. This is handicap × holes ÷ 18 × slope ÷ standard slope + rating - par, in whole strokes.
pub spec fn playing_handicap(course: Course, handicap: Int, standard_slope: Int) -> Int {
  require standard_slope > 0

  nearest(
    handicap * course.pars.size * course.slope + rating_less_par(course) * 18 * standard_slope,
    10 * 18 * standard_slope,
  )
}

// Every hole gets the same share of the strokes, and those left over go to the hardest holes.
pub spec fn strokes_given(course: Course, strokes: Int, hole: Int) -> Int {
  require 0 <= hole < course.pars.size

  harder_holes = course.stroke_indexes.count(index => index < course.stroke_indexes[hole])
  extra = if harder_holes < strokes.floor_mod(course.pars.size) { 1 } else { 0 }
  strokes.floor_div(course.pars.size) + extra
}

// Step 2. A hole's cap is its par, the strokes given there and the club's allowance.
pub spec fn hole_cap(course: Course, held: Int?, formula: Formula, hole: Int) -> Int {
  require 0 <= hole < course.pars.size

  strokes = playing_handicap(course, held else formula.maximum.units, formula.standard_slope)
  max(course.pars[hole] + strokes_given(course, strokes, hole) + formula.hole_cap, 1)
}

pub spec fn counts_as(score: Score, cap: Int) -> Int {
  match score {
    :strokes(taken) => if taken <= cap { taken } else { cap }
    :picked_up => cap
    :not_played => 0
  }
}

pub spec fn adjusted_score(card: Card, held: Int?, formula: Formula) -> Int {
  range_list(0, card.scores.size)
    .sum(hole => counts_as(card.scores[hole], hole_cap(card.course, held, formula, hole)))
}

// The adjusted score of a card that has every hole at its cap.
pub spec fn highest_score(course: Course, held: Int?, formula: Formula) -> Int {
  range_list(0, course.pars.size).sum(hole => hole_cap(course, held, formula, hole))
}

pub spec fn holes_played(card: Card) -> Int { card.scores.count(score => score is not :not_played) }

pub spec fn par_played(card: Card) -> Int {
  range_list(0, card.scores.size)
    .sum(hole => if card.scores[hole] is :not_played { 0 } else { card.course.pars[hole] })
}

// Step 3. This is (over par - (rating - par) × holes played ÷ holes - adjustment × holes played
// ÷ 18) × standard slope ÷ slope. The adjustment is in whole strokes.
pub spec fn differential(
  course: Course,
  played: Int,
  over_par: Int,
  adjustment: Int,
  formula: Formula,
) -> Int {
  holes = course.pars.size
  rating_over_par = rating_less_par(course) * played * 18 + 10 * adjustment * played * holes
  nearest(
    (10 * over_par * holes * 18 - rating_over_par) * formula.standard_slope,
    course.slope * holes * 18,
  )
}

pub spec fn card_differential(card: Card, held: Int?, adjustment: Int, formula: Formula) -> Int {
  over_par = adjusted_score(card, held, formula) - par_played(card)
  differential(card.course, holes_played(card), over_par, adjustment, formula)
}

// A round, once it has been scored.
pub spec data Scored { holes: Int, differential: Int }

pub spec fn scored(card: Card, held: Int?, adjustment: Int, formula: Formula) -> Scored {
  Scored {
    holes: holes_played(card),
    differential: card_differential(card, held, adjustment, formula),
  }
}

// A round of all the course's holes, with this adjusted score.
pub spec fn whole_round(course: Course, score: Int, adjustment: Int, formula: Formula) -> Scored {
  holes = course.pars.size
  Scored {
    holes,
    differential: differential(course, holes, score - course.pars.sum(), adjustment, formula),
  }
}

// `rounds` are positions in the player's history, and `cuts` is the total that's been taken off.
pub spec data Result { rounds: List<Int>, differential: Int, earned_cut: Int, cuts: Int }

pub spec data Waiting { rounds: List<Int> = [], holes: Int = 0, differential: Int = 0 }

// Every result that a player has ever had, oldest first, and the rounds that aren't in one yet.
pub spec data Ledger {
  results: List<Result> = [],
  waiting: Waiting = Waiting {},
  rounds_seen: Int = 0,
}

// Step 4. A round of 18 holes is a result. Shorter ones wait until they add up to 18 or more.
pub spec fn Ledger.with_round(self, round: Scored, cut_against: Int?, formula: Formula) -> Ledger {
  seen = Ledger { ..self, rounds_seen: @rounds_seen + 1 }
  if round.holes == 18 {
    whole = new_result([@rounds_seen], round.differential, cut_against, formula)
    return Ledger { ..seen, results: @results + [whole] }
  }

  waiting = Waiting {
    rounds: @waiting.rounds + [@rounds_seen],
    holes: @waiting.holes + round.holes,
    differential: @waiting.differential + round.differential,
  }

  if waiting.holes < 18 { return Ledger { ..seen, waiting } }
  for_18_holes = nearest(waiting.differential * 18, waiting.holes)
  joined = new_result(waiting.rounds, for_18_holes, cut_against, formula)
  Ledger { ..seen, results: @results + [joined], waiting: Waiting {} }
}

pub spec fn Ledger.with_rounds(
  self,
  rounds: [Scored],
  cut_against: Int?,
  formula: Formula,
) -> Ledger {
  claim @results.is_prefix_of(result.results)

  last = rounds.last() else return self
  @with_rounds(rounds[..rounds.size - 1], cut_against, formula)
    .with_round(last, cut_against, formula)
}

// No cut is earned if `cut_against` is none.
spec fn new_result(rounds: [Int], worth: Int, cut_against: Int?, formula: Formula) -> Result {
  earned_cut = if cut_against is some(held) { cut_for(formula.cuts, held - worth) } else { 0 }
  Result { rounds, differential: worth, earned_cut, cuts: 0 }
}

// Step 5. A result earns the largest of the cuts whose margins it beats the handicap by.
pub spec fn cut_for(cuts: [Cut], beaten_by: Int) -> Int {
  claim every rule in cuts {
    if rule.margin.units <= beaten_by { rule.cut.units <= result }
  }

  claim result >= 0
  claim result == 0
    or any rule in cuts { rule.margin.units <= beaten_by and rule.cut.units == result }

  rule = cuts.last() else return 0
  earned = if rule.margin.units <= beaten_by { rule.cut.units } else { 0 }
  max(earned, cut_for(cuts[..cuts.size - 1], beaten_by))
}

// At the end of a day, the cuts that its results earned come off every recent result.
pub spec fn Ledger.after_day(
  self,
  rounds: [Scored],
  cut_against: Int?,
  formula: Formula,
) -> Ledger {
  played = @with_rounds(rounds, cut_against, formula)
  cuts = played.results[@results.size..].sum(entry => entry.earned_cut)
  recent = played.recent(formula)
  older = played.results[..played.results.size - recent.size]
  Ledger {
    ..played,
    results: older + recent.map(entry => Result { ..entry, cuts: entry.cuts + cuts }),
  }
}

pub spec fn Ledger.recent(self, formula: Formula) -> [Result] {
  @results.last_items(formula.recent)
}

pub spec fn Ledger.recent_values(self, formula: Formula) -> [Int] {
  @recent(formula).map(entry => entry.differential - entry.cuts)
}

// Step 6. Of the picks that there are enough results for, the one that needs most applies.
pub spec fn pick_for(formula: Formula, results: Int) -> Pick? {
  claim (result is none) == formula.picks.all(pick => pick.results > results)
  claim if result is some(pick) {
    formula.picks.has(pick)
      and pick.results <= results
      and every other in formula.picks { other.results <= pick.results or other.results > results }
  }

  formula.picks.last_where(pick => pick.results <= results)
}

// Returns the lowest total that any `count` of the values make.
pub spec fn best_total(values: [Int], count: Int) -> Int {
  if count <= 0 { return 0 }
  if count >= values.size { return values.sum() }
  (earlier, last) = (values[..values.size - 1], values[values.size - 1])
  min(best_total(earlier, count), best_total(earlier, count - 1) + last)
}

// Returns none if there are too few values.
pub spec fn average_of_best(values: [Int], formula: Formula) -> Int? {
  pick = try pick_for(formula, values.size)
  nearest(best_total(values, pick.best) * formula.percent, 100 * pick.best) + pick.adjustment.units
}

// Step 7. `low` is the recent low, if there is one.
pub spec fn braked(proposed: Int, low: Int?, formula: Formula) -> Int {
  lowest = low else return min(proposed, formula.maximum.units)
  excess = max(proposed - lowest - formula.soft_cap.units, 0)
  softened = proposed - excess + nearest(excess * formula.soft_percent, 100)
  min(min(softened, lowest + formula.hard_cap.units), formula.maximum.units)
}

// All that decides one player's handicaps. The rest of this file applies the steps day by day.
pub spec data Career {
  cards: List<Card>,
  overrides: List<Override>,
  formula: Formula,
  conditions: Conditions,
}

// Returns the handicap on that morning.
pub spec fn Career.held_on(self, day: Int) -> Int? {
  decreases (max(day - before_the_calendar, 0), 2)

  if day <= before_the_calendar { return none }
  @set_on(day) else @revised_by(day, @ledger_on(day)) else @held_on(day - 1)
}

// Returns the handicap that the committee has set for that day.
pub spec fn Career.set_on(self, day: Int) -> Int? {
  @overrides.first_where(each => covers(each, day))?.handicap.units
}

pub spec fn covers(each: Override, day: Int) -> Bool {
  each.from.day_number() <= day and not (each.until is some(last) and last.day_number() < day)
}

// The morning after a new result or an override brings the braked average of the best of the latest
// results in `ledger`. If there are too few, the override's handicap stands in for it.
pub spec fn Career.revised_by(self, day: Int, ledger: Ledger) -> Int? {
  require day > before_the_calendar
  decreases (max(day - before_the_calendar, 0), 1)

  has_new_result = ledger.results.size > @ledger_on(day - 1).results.size
  if not has_new_result and @set_on(day - 1) is none { return none }

  proposed = try (average_of_best(ledger.recent_values(@formula), @formula) else @set_on(day - 1))
  braked(proposed, @low_on(day - 1), @formula)
}

// Returns the results that there were on that morning. A day's cards count in the order given.
pub spec fn Career.ledger_on(self, day: Int) -> Ledger {
  decreases (max(day - before_the_calendar, 0), 0)

  if day <= before_the_calendar { return Ledger {} }
  held = @held_on(day - 1)
  @ledger_after(
    day - 1,
    @cards_on(day - 1).map(card => scored(card, held, @adjustment(card.course, day - 1), @formula)),
  )
}

// Returns what's been entered for the conditions on that course and day, or else 0.
pub spec fn Career.adjustment(self, course: Course, day: Int) -> Int {
  @conditions.entry(course.name, day) else 0
}

// Returns the results that playing these rounds on `day` would leave.
pub spec fn Career.ledger_after(self, day: Int, rounds: [Scored]) -> Ledger {
  decreases (max(day - before_the_calendar, 0), 4)

  @ledger_on(day).after_day(rounds, @cut_against(day), @formula)
}

// Cuts are earned against the morning's handicap, unless it's the committee's. It's theirs during
// an override, and after one for as long as there are too few results.
pub spec fn Career.cut_against(self, day: Int) -> Int? {
  decreases (max(day - before_the_calendar, 0), 3)

  has_too_few = pick_for(@formula, @ledger_on(day).recent(@formula).size) is none
  if @set_on(day) is not none or has_too_few { none } else { @held_on(day) }
}

// Returns the handicap on the morning after `day`, if this were that day's only round.
pub spec fn Career.held_after(self, day: Int, round: Scored) -> Int? {
  require day >= before_the_calendar

  @set_on(day + 1) else @revised_by(day + 1, @ledger_after(day, [round])) else @held_on(day)
}

// Says that the handicap wouldn't rise, if that day's only round had this adjusted score.
pub spec fn Career.is_kept(self, day: Int, course: Course, score: Int) -> Bool {
  day >= before_the_calendar
    and @held_on(day) is some(today)
    and @held_after(day, whole_round(course, score, @adjustment(course, day), @formula))
      is some(tomorrow)
    and tomorrow <= today
}

pub spec fn Career.cards_on(self, day: Int) -> [Card] {
  @cards.filter(card => card.date.day_number() == day)
}

// Returns the cards in the order that they were played. A result names its rounds by position here.
pub spec fn Career.cards_before(self, day: Int) -> [Card] {
  decreases max(day - before_the_calendar, 0)

  if day <= before_the_calendar { return [] }
  @cards_before(day - 1) + @cards_on(day - 1)
}

// Returns the recent low on that morning, which limits a revision on the next.
pub spec fn Career.low_on(self, today: Int) -> Int? {
  decreases (max(today - before_the_calendar, 0), 5)

  @lowest(today, today)
}

// Returns the lowest handicap of the mornings through `last` that count toward today's low.
pub spec fn Career.lowest(self, today: Int, last: Int) -> Int? {
  decreases (max(last - before_the_calendar, 0), 3)

  if last <= before_the_calendar { return none }
  earlier = @lowest(today, last - 1)
  if not @counts(last, today) { return earlier }
  held = @held_on(last) else return earlier
  min(held, earlier else held)
}

// Says that a morning counts toward the recent low on the morning of `today`.
pub spec fn Career.counts(self, morning: Int, today: Int) -> Bool {
  decreases (max(morning - before_the_calendar, 0), 2)

  today - @formula.low_days < morning <= today
    and @has_enough_for_low(morning)
    and not is_reset(@overrides, morning, today)
}

pub spec fn Career.has_enough_for_low(self, morning: Int) -> Bool {
  decreases (max(morning - before_the_calendar, 0), 1)

  @ledger_on(morning).results.size >= @formula.low_after
}

// Says that an override that resets the low has started since that morning.
pub spec fn is_reset(overrides: [Override], morning: Int, today: Int) -> Bool {
  any each in overrides {
    each.resets_low and morning < each.from.day_number() <= today
  }
}
