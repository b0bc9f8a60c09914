// What a payslip promises the worker. wages.stet claims each of these of the function that Go
// calls, in this order. The promises about flags are in flag_claims.stet.

import time { Date, YearMonth }
import ./attendance { Attendance }
import ./clock { ClockTime }
import ./deductions
import ./earnings
import ./employment
import ./flags { Flag }
import ./leave
import ./payslips { Payslip, Timesheet }
import ./shifts { Shift, start_of, workday_of }
import ./stretches { Stretch }
import ./terms { Terms }
import ./time_off

// ---- The days that count ----

pub spec fn is_in_month(day: Int, month: YearMonth) -> Bool {
  month.first_day().day_number() <= day <= month.last_day().day_number()
}

// The eve of the month's 1st, or the start of the 1st's week if that's earlier.
pub spec fn first_counted(terms: Terms, month: YearMonth) -> Int {
  first = month.first_day().day_number()
  min(stretches.week_start(terms, first), first - 1)
}

pub spec fn is_counted(terms: Terms, month: YearMonth, day: Int) -> Bool {
  first_counted(terms, month) <= day <= month.last_day().day_number()
}

// ---- Valid timesheets ----

// The timesheet is complete for every day that counts, as far back as the calendar goes.
pub spec fn goes_back_far_enough(terms: Terms, sheet: Timesheet) -> Bool {
  sheet.complete_from.day_number() <= max(first_counted(terms, sheet.month), clock.first_day)
}

// The timesheet's leave isn't valid, and nothing that's checked before that is wrong.
pub spec fn has_only_bad_leave(terms: Terms, sheet: Timesheet) -> Bool {
  goes_back_far_enough(terms, sheet)
    and shifts.are_possible(sheet.shifts)
    and not leave.is_valid(terms, sheet.month, sheet.leave)
}

// One of the month's workdays has a shift, and the first and last dates are in order.
pub spec fn owes_for_work(terms: Terms, sheet: Timesheet) -> Bool {
  not employment.is_reversed(sheet.employment)
    and any shift in sheet.shifts { is_in_month(workday_of(terms, shift.clock_in), sheet.month) }
}

// The month has a workday of employment, or else work that no other month would pay.
pub spec fn has_a_workday_to_pay(terms: Terms, sheet: Timesheet) -> Bool {
  employment.overlaps_month(sheet.employment, sheet.month) or owes_for_work(terms, sheet)
}

// ---- The heading ----

pub spec fn repeats_what_was_given(terms: Terms, sheet: Timesheet, slip: Payslip) -> Bool {
  slip.month == sheet.month
    and slip.employment == sheet.employment
    and slip.currency == terms.currency
    and slip.workday == terms.workday
}

// ---- Worked minutes ----

// Every clocked minute of the month's shifts is in a stretch, and no minute is in two.
pub spec fn has_each_minute_once(terms: Terms, sheet: Timesheet, slip: Payslip) -> Bool {
  stretches.are_apart(slip.stretches) and every shift in sheet.shifts {
    if shift.clock_out is some(clock_out)
        and is_in_month(workday_of(terms, shift.clock_in), sheet.month) {
      every minute in shift.clock_in.number()..clock_out.number() {
        any stretch in slip.stretches { stretches.covers(stretch, minute) }
      }
    }
  }
}

// The stretches have just the month's worked minutes, so an estimate is paid as its flag says.
pub spec fn has_the_worked_minutes(terms: Terms, sheet: Timesheet, slip: Payslip) -> Bool {
  (first, last) = (sheet.month.first_day().day_number(), sheet.month.last_day().day_number())
  every day: Int, minute: Int {
    stretches.has_minute(slip.stretches, day, minute)
      == (first <= day <= last and is_worked(terms, sheet, slip.flags, day, minute))
  }
}

// A shift of the workday `day` has this minute, by its clock times or by the estimate in its flag.
pub spec fn is_worked(
  terms: Terms,
  sheet: Timesheet,
  flags: [Flag],
  day: Int,
  minute: Int,
) -> Bool {
  is_clocked = any shift in sheet.shifts {
    is_within(terms, shift.clock_in, shifts.clocked_minutes(shift), day, minute)
  }

  is_clocked or any flag in flags {
    flag is :missing_clock_out(at, minutes, _) and is_within(terms, at, minutes, day, minute)
  }
}

spec fn is_within(terms: Terms, clock_in: ClockTime, minutes: Int, day: Int, minute: Int) -> Bool {
  workday_of(terms, clock_in) == day and 0 <= minute - clock_in.number() < minutes
}

// Every stretch comes from one of the month's shifts.
pub spec fn has_only_its_shifts(terms: Terms, sheet: Timesheet, slip: Payslip) -> Bool {
  every stretch in slip.stretches {
    is_in_month(stretch.workday.day_number(), sheet.month)
      and any shift in sheet.shifts { comes_from(terms, stretch, shift) }
  }
}

spec fn comes_from(terms: Terms, stretch: Stretch, shift: Shift) -> Bool {
  stretch.workday.day_number() == workday_of(terms, shift.clock_in)
    and shift.clock_in.number() <= stretch.start.number()
    and match shift.clock_out {
      some(clock_out) => not stretch.is_estimated and stretch.end.number() <= clock_out.number()
      none => stretch.is_estimated
    }
}

// No work runs into a later workday's shift, not even an estimate, nor into another month's.
pub spec fn stops_at_clock_ins(terms: Terms, sheet: Timesheet, slip: Payslip) -> Bool {
  every stretch in slip.stretches {
    every shift in sheet.shifts {
      if stretch.workday.day_number() < workday_of(terms, shift.clock_in) {
        stretch.end.number() <= shift.clock_in.number()
      }
    }
  }
}

// ---- Labels ----

// Each minute has the best paid category that covers it, and is night just if it's in the window.
// The week's count may begin before the 1st, so the stretches are the end of a longer list.
pub spec fn labels_each_minute(terms: Terms, sheet: Timesheet, slip: Payslip) -> Bool {
  any labeled: List<Stretch> { labels_counted_days(terms, sheet, slip, labeled) }
}

pub spec fn labels_counted_days(
  terms: Terms,
  sheet: Timesheet,
  slip: Payslip,
  labeled: [Stretch],
) -> Bool {
  first = sheet.month.first_day().day_number()
  week = stretches.week_start(terms, first)
  slip.stretches == stretches.starting_from(labeled, first)
    and already_counted(slip) + stretches.ordinary_in_week(terms, slip.stretches, week)
      == stretches.ordinary_in_week(terms, labeled, week)
    and stretches.are_sound(terms, labeled)
    and stretches.have_days_in_order(labeled)
    and stretches.have_right_labels(terms, sheet.holidays, labeled)
    and every day: Int, minute: Int {
      stretches.has_minute(labeled, day, minute)
        == (is_counted(terms, sheet.month, day)
          and is_worked(terms, sheet, slip.flags, day, minute))
    }
}

// The ordinary rate is never paid beyond a limit, or on a rest day.
pub spec fn limits_ordinary_time(terms: Terms, slip: Payslip) -> Bool {
  stretches.keep_to_limits(terms, slip.stretches)
    and every stretch in slip.stretches { stretches.respects_rest(terms, stretch) }
}

// No minute of a holiday is ordinary, or paid at less than the contract's rate for holidays.
pub spec fn pays_holidays_their_rate(terms: Terms, sheet: Timesheet, slip: Payslip) -> Bool {
  holiday = terms.holiday else return true
  every stretch in slip.stretches {
    if stretch.minutes > 0 and sheet.holidays.has(stretch.start.date) {
      stretch.category != :ordinary
        and stretches.base_rate(terms, stretch.category) is some(rate)
        and rate.percent >= holiday.percent
    }
  }
}

// ---- The weekly count ----

// The payslip has the 1st's week just if that began earlier, as far back as the calendar goes.
pub spec fn names_the_first_week(terms: Terms, slip: Payslip) -> Bool {
  first = slip.month.first_day().day_number()
  week = stretches.week_start(terms, first)
  shown = slip.first_week else return week == first
  week < first
    and shown.first_date.day_number() == max(week, clock.first_day)
    and terms.weekly?.rate.clause == shown.clause
}

// Counting only what's on the payslip, a minute is ordinary only while its week is under the limit,
// and weekly overtime only once the week has come to exactly that.
pub spec fn shows_where_overtime_begins(terms: Terms, slip: Payslip) -> Bool {
  every stretch in slip.stretches {
    every minute in stretch.start.number()..stretch.end.number() {
      agrees_with_shown_count(terms, slip, stretch, minute)
    }
  }
}

pub spec fn agrees_with_shown_count(
  terms: Terms,
  slip: Payslip,
  stretch: Stretch,
  minute: Int,
) -> Bool {
  weekly = terms.weekly else return true
  week = stretches.week_start(terms, stretch.workday.day_number())
  so_far = stretches.ordinary_before(terms, slip.stretches, week, minute)
    + if week < slip.month.first_day().day_number() { already_counted(slip) } else { 0 }

  (stretch.category != :ordinary or so_far < weekly.after_minutes)
    and (stretch.category != :weekly_overtime or so_far == weekly.after_minutes)
}

pub spec fn already_counted(slip: Payslip) -> Int { slip.first_week?.ordinary_minutes else 0 }

// ---- Attendance ----

// Each of the month's workdays with a clock-in is present, once. Any other is absent, unless it's
// outside the employment, is dated on a rest day, is excused or may have earlier work left over.
pub spec fn records_attendance(terms: Terms, sheet: Timesheet, days: Attendance) -> Bool {
  every date: Date {
    day = date.day_number()
    has_clock_in = any shift in sheet.shifts { workday_of(terms, shift.clock_in) == day }
    is_present = is_in_month(day, sheet.month) and has_clock_in
    is_absent = is_in_month(day, sheet.month)
      and employment.includes_day(sheet.employment, day)
      and not has_clock_in
      and not stretches.is_rest_day(terms, day)
      and not is_excused(sheet, date)
      and not any shift in sheet.shifts { may_run_past(terms, sheet, shift, start_of(terms, day)) }

    days.present.count_of(date) == (if is_present { 1 } else { 0 })
      and days.absent.has(date) == is_absent
  }
}

pub spec fn is_excused(sheet: Timesheet, date: Date) -> Bool {
  sheet.excused.has(date)
    or sheet.holidays.has(date)
    or any entry in sheet.leave { entry.dates.has(date) }
}

// Without a clock-out, a shift may last for the contract's whole day, or until the next clock-in.
pub spec fn may_run_past(terms: Terms, sheet: Timesheet, shift: Shift, minute: Int) -> Bool {
  start = shift.clock_in.number()
  start < minute and match shift.clock_out {
    some(clock_out) => minute < clock_out.number()
    none => minute < start + terms.estimate.day_minutes
      and not any next in sheet.shifts { start < next.clock_in.number() < minute }
  }
}

// A workday with a clock-in is never an absence, whether or not it has a clock-out.
pub spec fn counts_clock_ins_as_present(terms: Terms, sheet: Timesheet, slip: Payslip) -> Bool {
  every shift in sheet.shifts {
    workday = Date.from_day_number(workday_of(terms, shift.clock_in))
    not slip.attendance.absent.has(workday)
      and slip.attendance.present.has(workday) == is_in_month(workday.day_number(), sheet.month)
  }
}

// A holiday or a date of leave is never an absence, even if it's unpaid.
pub spec fn excuses_holidays_and_leave(sheet: Timesheet, slip: Payslip) -> Bool {
  every date in slip.attendance.absent {
    not sheet.holidays.has(date) and every entry in sheet.leave { not entry.dates.has(date) }
  }
}

// The timesheets have the same shifts, but some that fit in the contract's day have no clock-out.
pub spec fn only_lacks_clock_outs(terms: Terms, forgotten: Timesheet, clocked: Timesheet) -> Bool {
  forgotten.month == clocked.month
    and forgotten.excused == clocked.excused
    and forgotten.holidays == clocked.holidays
    and forgotten.leave == clocked.leave
    and forgotten.employment == clocked.employment
    and forgotten.shifts.size == clocked.shifts.size
    and every at, shift in clocked.shifts {
      forgotten.shifts[at] == shift
        or (forgotten.shifts[at] == Shift { ..shift, clock_out: none }
          and shifts.clocked_minutes(shift) <= terms.estimate.day_minutes)
    }
}

// ---- Days off ----

// The payslip lists just the days off that are owed, each in its step, and counts the leave used.
pub spec fn lists_days_off(terms: Terms, sheet: Timesheet, slip: Payslip) -> Bool {
  days = slip.days_off
  slip.day_off == terms.day_off
    and time_off.are_days_off(
      terms, sheet.month, sheet.employment, slip.stretches, sheet.holidays, sheet.leave, days,
    )
    and time_off.follow_steps(terms, sheet.leave, days)
    and time_off.count_leave(slip.leave_used, sheet.leave, days)
}

// No date is paid off twice, and its time off and its work never come to more than a day.
pub spec fn pays_off_only_what_is_short(terms: Terms, slip: Payslip) -> Bool {
  every at, day in slip.days_off {
    worked = stretches.worked_in_day(slip.stretches, day.date.day_number())
    is_in_month(day.date.day_number(), slip.month)
      and worked + day.minutes <= (terms.day_off?.minutes else 0)
      and every earlier in 0..at { slip.days_off[earlier].date != day.date }
  }
}

// No step pays more days than its clause gives, less any of them that were already used.
pub spec fn keeps_to_steps(terms: Terms, sheet: Timesheet, slip: Payslip) -> Bool {
  every entry in sheet.leave {
    terms.leave_named(entry.kind) is some(rule) and every at, step in rule.steps {
      already_used = max(entry.used_before - time_off.days_given(rule, at), 0)
      time_off.days_in_step(slip.days_off, entry.kind, at) <= max(step.days - already_used, 0)
    }
  }
}

// ---- The first and last dates ----

// Nobody is absent, off or charged a day of leave before their first date or after their last.
pub spec fn keeps_within_employment(sheet: Timesheet, slip: Payslip) -> Bool {
  (every date in slip.attendance.absent { not is_outside_dates(sheet, date) })
    and (every day in slip.days_off { not is_outside_dates(sheet, day.date) })
    and every used in slip.leave_used {
      used.after - used.before
        == slip.days_off.count(day => day.kind is :leave(name, _) and name == used.kind)
    }
}

// This says it again from the worker's side, so that a slip in `includes_day` can't hide.
pub spec fn is_outside_dates(sheet: Timesheet, date: Date) -> Bool {
  (sheet.employment.first_date is some(first) and date < first)
    or (sheet.employment.last_date is some(last) and date > last)
}

// ---- Earnings ----

// The lines pay for just the stretches, at the contract's rates, and add up to the gross.
pub spec fn can_be_checked(terms: Terms, slip: Payslip) -> Bool {
  earnings.pay_for(slip.earnings, slip.stretches)
    and slip.gross == slip.earnings.sum(line => line.amount)
    and every line in slip.earnings {
      earnings.adds_up(line) and earnings.follows_contract(line, terms)
    }
}

// Each allowance is listed once, and paid as often as the payslip's attendance earns it. No monthly
// one is paid for a month that's wholly outside the first and last dates.
pub spec fn pays_each_allowance(terms: Terms, slip: Payslip) -> Bool {
  dates_overlap_month = employment.overlaps_month(slip.employment, slip.month)
  earnings.grant_allowances(slip.earnings, terms.allowances, slip.attendance, dates_overlap_month)
}

// ---- Deductions ----

pub spec fn keeps_to_the_cap(terms: Terms, slip: Payslip) -> Bool {
  slip.deducted == slip.deductions.sum(line => line.taken)
    and deductions.is_within_cap(terms, slip.deducted, slip.gross)
    and slip.net == slip.gross - slip.deducted
}

// No more is taken than was asked for, and only under categories that the contract allows.
pub spec fn deducts_only_what_is_allowed(terms: Terms, sheet: Timesheet, slip: Payslip) -> Bool {
  slip.deductions.map(line => line.request) == sheet.deductions and every line in slip.deductions {
    line.taken <= line.request.amount
      and (line.taken == 0 or deductions.may_deduct(terms, line.request.category))
  }
}

// The cap, the rulings and the clauses that the payslip shows are the ones that were applied.
pub spec fn explains_deductions(terms: Terms, slip: Payslip) -> Bool {
  deductions.is_cap_of(slip.cap, terms, slip.gross)
    and deductions.are_explained(terms, slip.deductions, slip.cap?.amount else 0)
}
