// Why a replay, which sorts the cards and skips quiet days, agrees with rules.stet, which doesn't.
part of history

proof fn lowest_is_least(career: Career, today: Int, last: Int) {
  claim every day in before_the_calendar..=last {
    if career.counts(day, today) and career.held_on(day) is some(held) {
      career.lowest(today, last) is some(low) and low <= held
    }
  }

  claim if career.lowest(today, last) is some(low) {
    any day in before_the_calendar..=last {
      career.counts(day, today) and career.held_on(day) == low
    }
  }

  decreases max(last - before_the_calendar, 0)

  if last > before_the_calendar { lowest_is_least(career, today, last - 1) }
}

proof fn quiet_days_change_nothing(career: Career, first: Int, last: Int) {
  require before_the_calendar <= first <= last
  require every card in career.cards { not first <= card.date.day_number() < last }
  require every each in career.overrides {
    every day in first..=last { rules.covers(each, day) == rules.covers(each, first) }
  }

  decreases last - first

  claim career.cards_before(last) == career.cards_before(first)
  claim every day in first..=last { career.ledger_on(day) == career.ledger_on(first) }
  claim every day in first..=last { career.held_on(day) == career.held_on(first) }
  claim every day in first + 1..=last {
    career.set_on(day) is not none or career.revised_by(day, career.ledger_on(day)) is none
  }

  if first < last {
    quiet_days_change_nothing(career, first, last - 1)
    prove career.set_on(last) == career.set_on(first)
    prove career.set_on(last - 1) == career.set_on(first)
  }
}
