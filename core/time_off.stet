// Finds a month's days off, and the rate that each is paid at.

part time_off_claims

import time { Date, YearMonth }
import ./employment { Employment, includes_day }
import ./leave { Leave }
import ./stretches { Stretch }
import ./terms { DayLength, LeaveKind, Percent, Rate, Share, Terms }

// Why a day is off. A kind's steps count from 0, and after those that end there's one more.
pub type TimeOff = holiday | leave(name: Text, step: Size)

// What a workday's shifts left of a holiday or a day of leave. It isn't work, and has no stretch.
pub data DayOff { date: Date, kind: TimeOff, minutes: DayLength, percent: Share }

// The days of one kind of leave that were used before this month, and by its end.
pub data LeaveUsed { kind: Text, before: Size, after: Int }

// Returns the days off, earliest first.
pub fn in_month(
  terms: Terms,
  month: YearMonth,
  employed: Employment,
  worked: [Stretch],
  holidays: [Date],
  booked: [Leave],
) -> List<DayOff> {
  proved require stretches.are_apart(worked) and leave.has_valid_kinds(terms, booked)
  claim never panics
  claim result.size <= 31 and every day in result { has_clause(terms, day.kind) }
  claim are_days_off(terms, month, employed, worked, holidays, booked, result)
  claim follow_steps(terms, booked, result)

  var days = List<DayOff>()
  full = terms.day_off else return days
  dates = month.first_day().through(month.last_day())
  for at, date in dates {
    invariant days.size <= at and every day in days { has_clause(terms, day.kind) }
    invariant are_in_order(days) and follow_steps(terms, booked, days)
    invariant every day in days {
      0 <= day.date.day_number() - month.first_day().day_number() < at
        and is_right(terms, employed, worked, holidays, booked, day)
    }

    invariant every earlier in dates[..at] {
      not is_owed(terms, employed, worked, holidays, booked, earlier)
        or any day in days { day.date == earlier }
    }

    if not employed.includes(date) or stretches.is_rest_day(terms, date.day_number()) { continue }

    kind = time_off_on(terms, date, holidays, booked, days) else continue
    minutes = full.minutes - stretches.minutes_in(worked, date.day_number())
    if minutes > 0 {
      days.push(DayOff { date, kind, minutes, percent: rate_of(terms, kind).percent })
    }
  }

  days
}

// A holiday uses no leave. But without a rate for holidays, it's just an excused date.
fn time_off_on(
  terms: Terms,
  date: Date,
  holidays: [Date],
  booked: [Leave],
  earlier: [DayOff],
) -> TimeOff? {
  proved require leave.has_valid_kinds(terms, booked)
  claim if result is some(kind) { is_in_step_reached(terms, booked, earlier, kind) }

  if terms.holiday is not none and holidays.has(date) { return :holiday }

  entry = try booked.first_where(one => one.dates.has(date))
  name = entry.kind
  rule = terms.leave_named(name) else panic("the leave was checked")
  :leave(name, next_step(rule, days_used(entry, earlier)))
}

// Returns the step that has the next day, once `used` days have gone.
fn next_step(rule: LeaveKind, used: Int) -> Size {
  proved require used >= 0
  claim is_step_of(rule, result, used)

  var left = used
  for at, step in rule.steps {
    if left < step.days { return at }
    left -= step.days
  }

  rule.steps.size
}

// However short it is, a day off uses a whole day of its kind.
fn days_used(entry: Leave, days: [DayOff]) -> Int {
  entry.used_before + days.count(day => day.kind is :leave(name, _) and name == entry.kind)
}

pub fn leave_used(booked: [Leave], days: [DayOff]) -> List<LeaveUsed> {
  claim count_leave(result, booked, days)

  booked.map(entry => LeaveUsed {
    kind: entry.kind,
    before: entry.used_before,
    after: days_used(entry, days),
  })
}

pub fn rate_of(terms: Terms, kind: TimeOff) -> Rate {
  proved require has_clause(terms, kind)
  claim never panics
  claim is_rate_of(terms, kind, result) and result.percent <= 100

  match kind {
    :holiday => {
      full = terms.day_off else panic("only a clause gives a day off")
      Rate { percent: 100, clause: full.clause }
    }
    :leave(name, step) => {
      rule = terms.leave_named(name) else panic("only a clause gives leave")
      Rate { percent: rule.steps.get(step)?.percent else rule.thereafter, clause: rule.clause }
    }
  }
}

// Returns a key that sorts holidays first, and then steps of leave in the contract's order.
pub fn place_of(terms: Terms, kind: TimeOff) -> (Int, Int) {
  :leave(name, step) = kind else return (-1, 0)
  (terms.leave.find_where(rule => rule.name == name) else terms.leave.size, step)
}
