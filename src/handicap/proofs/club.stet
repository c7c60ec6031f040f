// Why refusing an impossible rating keeps every course's differentials sensible.
part of club

// Whatever ratings a club was given, on an ordinary day a bogey at every hole is never better than
// scratch, and a birdie at every hole is never worse.
pub proof fn bogeys_never_beat_scratch(club: Club) {
  claim every _, course in club.courses {
    holes = course.pars.size
    rules.differential(course, holes, holes, 0, club.formula) >= 0
      and rules.differential(course, holes, -holes, 0, club.formula) <= 0
  }
}
