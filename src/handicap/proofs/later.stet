// Why nothing that's dated later can change a handicap that has been held.
part of history

// Says that the two differ only in cards and conditions dated `day` or later, and overrides that
// start after it.
pub spec fn agree_before(a: Career, b: Career, day: Int) -> Bool {
  a.formula == b.formula
    and a.cards.filter(card => card.day() < day) == b.cards.filter(card => card.day() < day)
    and started_by(a.overrides, day) == started_by(b.overrides, day)
    and every name: Text {
      every earlier: Int {
        earlier >= day or a.conditions.entry(name, earlier) == b.conditions.entry(name, earlier)
      }
    }
}

spec fn started_by(overrides: [Override], day: Int) -> [Override] {
  overrides.filter(each => each.from.day_number() <= day)
}

// Through `last`, they have the same handicaps, and the same results and low to revise them from.
pub proof fn later_changes_no_handicap(a: Career, b: Career, last: Int) {
  require agree_before(a, b, last)

  claim every day: Int {
    if day <= last {
      a.held_on(day) == b.held_on(day) and a.ledger_on(day) == b.ledger_on(day)
    }
  }

  claim a.low_on(last) == b.low_on(last)

  mornings_agree(a, b, last, last)
  lows_agree(a, b, last, last, last)
}

// An entry never changes a handicap that was held on or before its date.
pub proof fn an_entry_changes_no_past_handicap(
  before: History,
  after: History,
  course: Course,
  day: Day,
  adjustment: Adjustment,
) {
  require after.cards == before.cards,
    after.overrides == before.overrides,
    after.formula == before.formula
  require after.conditions.has_gained(before.conditions, course, day, adjustment)

  claim every morning: Day {
    if morning <= min(day, min(before.today, after.today)) {
      after.timeline.held_on(morning) == before.timeline.held_on(morning)
    }
  }

  later_changes_no_handicap(before.career(), after.career(), day)
}

proof fn mornings_agree(a: Career, b: Career, last: Int, today: Int) {
  require agree_before(a, b, last), today <= last
  decreases max(today - before_the_calendar, 0)

  claim every day: Int {
    if day <= today {
      a.held_on(day) == b.held_on(day) and a.ledger_on(day) == b.ledger_on(day)
    }
  }

  if today > before_the_calendar {
    yesterday = today - 1
    mornings_agree(a, b, last, yesterday)
    filter_keeps_a_day(a.cards, last, yesterday)
    filter_keeps_a_day(b.cards, last, yesterday)
    prove a.cards_on(yesterday) == b.cards_on(yesterday)
    later_overrides_set_nothing(a.overrides, last, yesterday)
    later_overrides_set_nothing(b.overrides, last, yesterday)
    later_overrides_set_nothing(a.overrides, last, today)
    later_overrides_set_nothing(b.overrides, last, today)
    lows_agree(a, b, last, yesterday, yesterday)
    next_morning_agrees(a, b, yesterday)
  }
}

proof fn next_morning_agrees(a: Career, b: Career, day: Int) {
  require day >= before_the_calendar, a.formula == b.formula, a.cards_on(day) == b.cards_on(day)
  require a.held_on(day) == b.held_on(day), a.ledger_on(day) == b.ledger_on(day)
  require a.set_on(day) == b.set_on(day), a.set_on(day + 1) == b.set_on(day + 1)
  require a.low_on(day) == b.low_on(day)
  require every name: Text {
    a.conditions.entry(name, day) == b.conditions.entry(name, day)
  }

  claim a.held_on(day + 1) == b.held_on(day + 1) and a.ledger_on(day + 1) == b.ledger_on(day + 1)
}

proof fn later_overrides_set_nothing(overrides: [Override], last: Int, day: Int) {
  require day <= last

  claim started_by(overrides, last).first_where(each => rules.covers(each, day))
    == overrides.first_where(each => rules.covers(each, day))

  if overrides.size > 0 { later_overrides_set_nothing(overrides[1..], last, day) }
}

proof fn lows_agree(a: Career, b: Career, last: Int, today: Int, morning: Int) {
  require agree_before(a, b, last), morning <= today <= last
  require every day: Int {
    if day <= today {
      a.held_on(day) == b.held_on(day) and a.ledger_on(day) == b.ledger_on(day)
    }
  }

  decreases max(morning - before_the_calendar, 0)

  claim a.lowest(today, morning) == b.lowest(today, morning)

  if morning > before_the_calendar {
    lows_agree(a, b, last, today, morning - 1)
    prove rules.is_reset(a.overrides, morning, today)
      == rules.is_reset(started_by(a.overrides, last), morning, today)
    prove rules.is_reset(b.overrides, morning, today)
      == rules.is_reset(started_by(b.overrides, last), morning, today)
  }
}
