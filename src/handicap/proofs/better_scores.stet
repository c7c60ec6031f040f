// Why a better score never gives a higher handicap next morning. Each of the formula's steps keeps
// the order of what it's given.
part of target

spec fn is_no_higher(a: Int?, b: Int?) -> Bool {
  (a is none) == (b is none) and (a else 0) <= (b else 0)
}

spec fn are_no_higher(a: [Int], b: [Int]) -> Bool {
  a.size == b.size and every i in 0..a.size { a[i] <= b[i] }
}

proof fn lower_scores_keep_it(career: Career, day: Int, course: Course, kept: Int) {
  require career.is_kept(day, course, kept)

  claim every score in course.pars.size..=kept { career.is_kept(day, course, score) } by {
    lower_is_no_worse(career, day, course, score, kept)
  }
}

proof fn lower_is_no_worse(career: Career, day: Int, course: Course, low: Int, high: Int) {
  spec better = whole_round(course, low, career.adjustment(course, day), career.formula)
  spec worse = whole_round(course, high, career.adjustment(course, day), career.formula)

  require low <= high, day >= before_the_calendar

  claim is_no_higher(career.held_after(day, better), career.held_after(day, worse))

  day_keeps_order(career.ledger_on(day), better, worse, career.cut_against(day), career.formula)
  revision_keeps_order(
    career,
    day + 1,
    career.ledger_after(day, [better]),
    career.ledger_after(day, [worse]),
  )
}

proof fn nearest_keeps_order(a: Int, b: Int, denominator: Int) {
  require a <= b, denominator > 0

  claim nearest(a, denominator) <= nearest(b, denominator)
}

proof fn day_keeps_order(ledger: Ledger, a: Scored, b: Scored, against: Int?, formula: Formula) {
  spec better = ledger.after_day([a], against, formula)
  spec worse = ledger.after_day([b], against, formula)

  require a.holes == b.holes, a.differential <= b.differential

  claim better.results.size == worse.results.size
  claim are_no_higher(better.recent_values(formula), worse.recent_values(formula))

  with_a = ledger.with_round(a, against, formula).results
  with_b = ledger.with_round(b, against, formula).results
  size = ledger.results.size
  if ledger.waiting.holes + a.holes >= 18 {
    nearest_keeps_order(
      (ledger.waiting.differential + a.differential) * 18,
      (ledger.waiting.differential + b.differential) * 18,
      ledger.waiting.holes + a.holes,
    )
  }

  prove with_a.size == with_b.size and size <= with_a.size <= size + 1
  prove with_a.size == size or with_a[size].differential <= with_b[size].differential
  prove with_a.size == size or with_a[size].earned_cut >= with_b[size].earned_cut
  values_after_round(ledger, a, against, formula)
  values_after_round(ledger, b, against, formula)
}

proof fn values_after_round(ledger: Ledger, round: Scored, against: Int?, formula: Formula) {
  spec played = ledger.with_round(round, against, formula).results
  spec after = ledger.after_day([round], against, formula)
  spec cut = if played.size > ledger.results.size { played[played.size - 1].earned_cut } else { 0 }

  claim after.results.size == played.size
  claim after.recent_values(formula)
    == played.last_items(formula.recent).map(entry => entry.differential - entry.cuts - cut)
}

proof fn total_keeps_order(a: [Int], b: [Int], count: Int) {
  require are_no_higher(a, b)

  claim rules.best_total(a, count) <= rules.best_total(b, count)

  if a.size > 0 {
    total_keeps_order(a[..a.size - 1], b[..b.size - 1], count)
    total_keeps_order(a[..a.size - 1], b[..b.size - 1], count - 1)
  }
}

proof fn average_keeps_order(a: [Int], b: [Int], formula: Formula) {
  require are_no_higher(a, b)

  claim is_no_higher(rules.average_of_best(a, formula), rules.average_of_best(b, formula))

  if rules.pick_for(formula, a.size) is some(pick) { total_keeps_order(a, b, pick.best) }
}

proof fn revision_keeps_order(career: Career, day: Int, a: Ledger, b: Ledger) {
  spec formula = career.formula

  require day > before_the_calendar, a.results.size == b.results.size
  require are_no_higher(a.recent_values(formula), b.recent_values(formula))

  claim is_no_higher(career.revised_by(day, a), career.revised_by(day, b))

  average_keeps_order(a.recent_values(formula), b.recent_values(formula), formula)
}
