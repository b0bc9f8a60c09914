// The terms in which the claims about days off are stated.

part of time_off

pub spec fn has_clause(terms: Terms, kind: TimeOff) -> Bool {
  match kind {
    :holiday => terms.day_off is not none
    :leave(name, _) => terms.leave_named(name) is not none
  }
}

// A holiday is paid under the clause for a day off, and leave under its kind's.
pub spec fn is_rate_of(terms: Terms, kind: TimeOff, rate: Rate) -> Bool {
  is_percent_of(terms, kind, rate.percent) and match kind {
    :holiday => terms.day_off?.clause == rate.clause
    :leave(name, _) => terms.leave_named(name) is some(rule) and rate.clause == rule.clause
  }
}

spec fn is_percent_of(terms: Terms, kind: TimeOff, percent: Percent) -> Bool {
  match kind {
    :holiday => percent == 100
    :leave(name, step) => terms.leave_named(name) is some(rule)
      and percent == if step < rule.steps.size { rule.steps[step].percent } else { rule.thereafter }
  }
}

spec fn is_paid_holiday(terms: Terms, holidays: [Date], date: Date) -> Bool {
  terms.holiday is not none and holidays.has(date)
}

// What the shifts of a workday left of a full day off. It's 0 or less if they left nothing.
spec fn minutes_short(terms: Terms, worked: [Stretch], date: Date) -> Int {
  (terms.day_off?.minutes else 0) - stretches.worked_in_day(worked, date.day_number())
}

spec fn is_owed(
  terms: Terms,
  employed: Employment,
  worked: [Stretch],
  holidays: [Date],
  booked: [Leave],
  date: Date,
) -> Bool {
  (is_paid_holiday(terms, holidays, date) or any entry in booked { entry.dates.has(date) })
    and includes_day(employed, date.day_number())
    and not stretches.is_rest_day(terms, date.day_number())
    and minutes_short(terms, worked, date) > 0
}

spec fn are_in_order(days: [DayOff]) -> Bool {
  every later in 0..days.size {
    every earlier in 0..later {
      days[earlier].date.day_number() < days[later].date.day_number()
    }
  }
}

// The list has just the month's days that are owed, once each, with their minutes and percentages.
pub spec fn are_days_off(
  terms: Terms,
  month: YearMonth,
  employed: Employment,
  worked: [Stretch],
  holidays: [Date],
  booked: [Leave],
  days: [DayOff],
) -> Bool {
  (first, last) = (month.first_day().day_number(), month.last_day().day_number())
  has_all = every date: Date {
    if first <= date.day_number() <= last
        and is_owed(terms, employed, worked, holidays, booked, date) {
      any day in days { day.date == date }
    }
  }

  has_all and are_in_order(days) and every day in days {
    first <= day.date.day_number() <= last
      and is_right(terms, employed, worked, holidays, booked, day)
  }
}

spec fn is_right(
  terms: Terms,
  employed: Employment,
  worked: [Stretch],
  holidays: [Date],
  booked: [Leave],
  day: DayOff,
) -> Bool {
  is_owed(terms, employed, worked, holidays, booked, day.date)
    and day.minutes == minutes_short(terms, worked, day.date)
    and is_percent_of(terms, day.kind, day.percent)
    and match day.kind {
      :holiday => is_paid_holiday(terms, holidays, day.date)
      :leave(name, _) => not is_paid_holiday(terms, holidays, day.date)
        and any entry in booked { entry.kind == name and entry.dates.has(day.date) }
    }
}

spec fn days_under(days: [DayOff], kind: Text) -> Int {
  days.count(day => day.kind is :leave(name, _) and name == kind)
}

pub spec fn days_in_step(days: [DayOff], kind: Text, step: Int) -> Int {
  days.count(day => day.kind is :leave(name, at) and name == kind and at == step)
}

// The days that a clause gives in its first `count` steps.
pub spec fn days_given(rule: LeaveKind, count: Int) -> Int {
  rule.steps[..min(max(count, 0), rule.steps.size)].sum(step => step.days)
}

// The step has the day that comes after `used` others.
spec fn is_step_of(rule: LeaveKind, step: Int, used: Int) -> Bool {
  0 <= step <= rule.steps.size
    and days_given(rule, step) <= used
    and (step == rule.steps.size or used < days_given(rule, step + 1))
}

// Each day of leave is in the step that the earlier ones have reached, with those already used.
pub spec fn follow_steps(terms: Terms, booked: [Leave], days: [DayOff]) -> Bool {
  every at, day in days { is_in_step_reached(terms, booked, days[..at], day.kind) }
}

spec fn is_in_step_reached(
  terms: Terms,
  booked: [Leave],
  earlier: [DayOff],
  kind: TimeOff,
) -> Bool {
  every entry in booked {
    if kind is :leave(name, step) and name == entry.kind {
      terms.leave_named(name) is some(rule)
        and is_step_of(rule, step, entry.used_before + days_under(earlier, name))
    }
  }
}

pub spec fn count_leave(used: [LeaveUsed], booked: [Leave], days: [DayOff]) -> Bool {
  used.size == booked.size and every at, entry in booked {
    used[at].kind == entry.kind
      and used[at].before == entry.used_before
      and used[at].after == entry.used_before + days_under(days, entry.kind)
  }
}

// The step has no more days than the count of days used has advanced within it.
pub spec fn fits_in_step(terms: Terms, entry: Leave, days: [DayOff], step: Int) -> Bool {
  rule = terms.leave_named(entry.kind) else return true
  from = max(entry.used_before, days_given(rule, step))
  until = min(entry.used_before + days_under(days, entry.kind), days_given(rule, step + 1))
  not 0 <= step < rule.steps.size or days_in_step(days, entry.kind, step) <= max(until - from, 0)
}

pub proof fn step_fills_up(terms: Terms, booked: [Leave], entry: Leave, days: [DayOff], step: Int) {
  require follow_steps(terms, booked, days), booked.has(entry)
  claim fits_in_step(terms, entry, days, step)

  if days.size > 0 {
    step_fills_up(terms, booked, entry, days[..days.size - 1], step)
  }
}
