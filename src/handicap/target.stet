// The score that a player needs next time to keep their handicap from rising.
import ./card { Worth, differential, hole_caps }
import ./course { Course }
import ./history { History }

// Scores are adjusted ones, which are totaled after each hole has been capped.
pub type Target =
  | at_most(Int)
  // Even a card with every hole at its cap keeps the handicap.
  | any_score
  // Even a card of holes in one doesn't.
  | out_of_reach
  // Tomorrow's handicap doesn't depend on today's golf.
  | set_by_committee
  | no_handicap

// Returns the target for one round of all this course's holes, played on the history's `today`.
pub fn on_course(history: History, course: Course) -> Target {
  spec best = course.holes()
  spec worst = hole_caps(course, history.handicap(), history.formula).sum()
  claim (result is :no_handicap) == (history.handicap() is none)
  claim match result {
    :at_most(needed) => best <= needed < worst
      and not keeps(history, course, needed + 1)
      and every score in best..=needed { keeps(history, course, score) }
    :any_score => every score in best..=worst { keeps(history, course, score) }
    :out_of_reach => not keeps(history, course, best)
    :set_by_committee => history.overrides.all.any(each => each.covers(history.today + 1))
    :no_handicap => true
  }

  if history.handicap() is none { return :no_handicap }
  if history.overrides.in_force(history.today + 1) is not none { return :set_by_committee }

  // Each score goes through the replay's own step, so the target allows for the result that drops
  // out, a waiting partial round, a cut and the brakes.
  for score in course.holes()..=hole_caps(course, history.handicap(), history.formula).sum() {
    if not keeps(history, course, score) {
      return if score == course.holes() { :out_of_reach } else { :at_most(score - 1) }
    }
  }

  :any_score
}

fn keeps(history: History, course: Course, score: Int) -> Bool {
  round = Worth {
    holes_played: course.holes(),
    differential: differential(course, course.holes(), score - course.par(), history.formula),
  }

  history.handicap() is some(today)
    and history.handicap_after(round) is some(tomorrow)
    and tomorrow <= today
}
