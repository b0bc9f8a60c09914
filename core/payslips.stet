// Puts one worker's payslip for one month together.

part payslip_proofs

import time { Date, YearMonth }
import ./attendance { Attendance }
import ./clock { ClockTime }
import ./deductions { Cap, Deduction, Request }
import ./earnings { Earning, TooLarge }
import ./employment { BadEmployment, Employment }
import ./flags { Flag }
import ./leave { BadLeave, Leave }
import ./periods { Period }
import ./promises
import ./shifts { BadShift, Shift, Span }
import ./stretches { Stretch }
import ./terms { Clause, Currency, FullDayOff, Money, Terms, Workday }
import ./time_off { DayOff, LeaveUsed }

// What the wage office knows of one worker's month.
pub data Timesheet {
  month: YearMonth,
  // The caller's word that no shift from this date on was left out, nor one that was clocked out
  // since. The month's first week and first night may begin in the month before.
  complete_from: Date,
  // In any order. A shift is paid in the month that has its workday.
  shifts: List<Shift>,
  // Other days on which no work was due. A holiday among them is still paid.
  excused: List<Date> = [],
  // The most important first, since they may not all fit under the cap.
  deductions: List<Request> = [],
  // The public holidays, from the date that's needed until the month's last shift ends.
  holidays: List<Date> = [],
  leave: List<Leave> = [],
  // A workday outside these dates is neither an absence nor a day off. Work on one is still paid,
  // and is flagged.
  employment: Employment = Employment {},
}

// The timesheet doesn't go back to the start of the month's first week, or to the eve of the 1st.
pub data StartsTooLate { needed_from: Date }

StartsTooLate is Shown {
  fn text(self) -> Text { "the timesheet has to be complete from {@needed_from}" }
}

// The week that has the 1st, and the ordinary minutes of its workdays before then. Those count
// toward the clause's limit, but are paid in the month before.
pub data FirstWeek { first_date: Date, ordinary_minutes: Size, clause: Clause }

pub data Payslip {
  month: YearMonth,
  // The dates that the timesheet gave.
  employment: Employment,
  currency: Currency,
  // It's none if the contract has no such clause, and then the workday begins at midnight.
  workday: Workday?,
  // It's none if the contract has no weekly overtime, or a week begins on the 1st.
  first_week: FirstWeek?,
  // Every minute of the shifts that began in the month's workdays, earliest first.
  stretches: List<Stretch>,
  // The clock-ins of the timesheet's other shifts, which this payslip doesn't pay.
  other_months: List<ClockTime>,
  // It's none if the contract has no such clause, and then there are no days off.
  day_off: FullDayOff?,
  // Earliest first.
  days_off: List<DayOff>,
  // One for each kind on the timesheet, in the same order.
  leave_used: List<LeaveUsed>,
  attendance: Attendance,
  // Earliest first. If a shift has two, the one about the dates of employment comes second.
  flags: List<Flag>,
  earnings: List<Earning>,
  gross: Money,
  // It's none if the contract has no cap, and then nothing is deducted.
  cap: Cap?,
  // One for each request, in the same order, including those that were refused.
  deductions: List<Deduction>,
  deducted: Money,
  net: Money,
}

// Its claims are those of `Contract.payslip` in wages.stet, line for line, and are explained there.
pub fn make(terms: Terms, sheet: Timesheet) -> Payslip {
  claim never panics
  claim terminates
  claim (fails StartsTooLate) == not promises.goes_back_far_enough(terms, sheet)
  claim (fails BadShift)
    == (promises.goes_back_far_enough(terms, sheet) and not shifts.are_possible(sheet.shifts))
  claim (fails BadLeave) == promises.has_only_bad_leave(terms, sheet)
  claim if fails TooLarge(_) { not earnings.is_modest(terms) }
  claim if fails BadEmployment(bad) { employment.is_reason(bad, sheet.employment, sheet.month) }
  claim if fails BadEmployment(_) { not promises.owes_for_work(terms, sheet) }
  claim if succeeds { promises.has_a_workday_to_pay(terms, sheet) }

  claim if succeeds { promises.repeats_what_was_given(terms, sheet, result) }

  claim if succeeds { promises.has_each_minute_once(terms, sheet, result) }
  claim if succeeds { promises.has_the_worked_minutes(terms, sheet, result) }
  claim if succeeds { promises.has_only_its_shifts(terms, sheet, result) }
  claim if succeeds { promises.stops_at_clock_ins(terms, sheet, result) }

  claim if succeeds { promises.labels_each_minute(terms, sheet, result) }
  claim if succeeds { promises.limits_ordinary_time(terms, result) }
  claim if succeeds { promises.pays_holidays_their_rate(terms, sheet, result) }

  claim if succeeds { promises.names_the_first_week(terms, result) }
  claim if succeeds { promises.shows_where_overtime_begins(terms, result) }

  claim if succeeds { promises.records_attendance(terms, sheet, result.attendance) }
  claim if succeeds { promises.counts_clock_ins_as_present(terms, sheet, result) }
  claim if succeeds { promises.excuses_holidays_and_leave(sheet, result) }

  claim if succeeds { promises.lists_days_off(terms, sheet, result) }
  claim if succeeds { promises.pays_off_only_what_is_short(terms, result) }
  claim if succeeds { promises.keeps_to_steps(terms, sheet, result) }

  claim if succeeds { promises.keeps_within_employment(sheet, result) }

  claim if succeeds { promises.can_be_checked(terms, result) }
  claim if succeeds { promises.pays_each_allowance(terms, result) }
  claim if succeeds { earnings.pay_for_days_off(result.earnings, result.days_off) }

  claim if succeeds { promises.keeps_to_the_cap(terms, result) }
  claim if succeeds { promises.deducts_only_what_is_allowed(terms, sheet, result) }
  claim if succeeds { promises.explains_deductions(terms, result) }

  claim if succeeds { flags.cover_doubtful_shifts(terms, sheet, result.flags) }
  claim if succeeds { flags.cover_work_outside_dates(terms, sheet, result.flags) }
  claim if succeeds { flags.are_justified(terms, sheet, result.flags) }
  claim if succeeds { flags.are_in_order(result.flags) }
  claim if succeeds { flags.have_fair_estimates(terms, sheet, result.flags) }

  spans = checked_spans(terms, sheet)
  period = Period(terms, sheet.month)
  other_months = unpaid_clock_ins(period, spans)

  labeled = counted_stretches(terms, sheet, period, spans)
  worked = stretches.from_day(labeled, period.first)
  days = attendance_of(terms, sheet, spans)
  days_off =
    time_off.in_month(terms, sheet.month, sheet.employment, worked, sheet.holidays, sheet.leave)

  lines = earnings.itemize(terms, worked, days_off, days, sheet.employment.overlaps(sheet.month))
  gross = earnings.total(lines)

  // Callers are promised that every other refusal comes first. That includes TooLarge, which isn't
  // known until the pay is added up.
  employment.check(sheet.employment, sheet.month, has_shift: other_months.size < spans.size)

  cap = deductions.cap_for(terms, gross)
  decided = deductions.decide(terms, sheet.deductions, cap?.amount else 0)
  deducted = decided.sum(line => line.taken)

  slip = Payslip {
    month: sheet.month,
    employment: sheet.employment,
    currency: terms.currency,
    workday: terms.workday,
    first_week: first_week_of(terms, sheet.month, labeled),
    stretches: worked,
    other_months,
    day_off: terms.day_off,
    days_off,
    leave_used: time_off.leave_used(sheet.leave, days_off),
    attendance: days,
    flags: flags.in_month(terms, sheet, spans),
    earnings: lines,
    gross,
    cap,
    deductions: decided,
    deducted,
    net: gross - deducted,
  }

  // This is the longer list that `labels_each_minute` says exists.
  prove promises.labels_counted_days(terms, sheet, slip, labeled) by {
    spans_are_worked(terms, sheet, spans, slip.flags)
  }

  proof stretches_match_shifts(terms, sheet, slip, spans, labeled)
  proof overtime_is_shown(terms, sheet, slip, labeled)
  proof holidays_have_their_rate(terms, sheet, slip, labeled)
  proof absences_and_days_off_are_fair(terms, sheet, slip)
  proof steps_are_kept(terms, sheet, slip)
  slip
}

// Returns a span for each shift, unless the timesheet starts too late, or has bad shifts or leave.
fn checked_spans(terms: Terms, sheet: Timesheet) -> List<Span> {
  since = periods.needed_from(terms, sheet.month)
  if sheet.complete_from > since { fail StartsTooLate { needed_from: since } }

  spans = shifts.resolve(terms, sheet.shifts)
  leave.check(terms, sheet.month, sheet.leave)
  spans
}

fn unpaid_clock_ins(period: Period, spans: [Span]) -> List<ClockTime> {
  claim (result.size < spans.size) == any span in spans { period.pays(span) }

  spans.filter(span => not period.pays(span)).map(span => span.clock_in())
}

// The days before the 1st are labeled too, since they count toward the first week's limit.
fn counted_stretches(
  terms: Terms,
  sheet: Timesheet,
  period: Period,
  spans: [Span],
) -> List<Stretch> {
  proved require shifts.are_in_order(spans)
  claim stretches.are_sound(terms, result) and stretches.have_days_in_order(result)
  claim stretches.have_right_labels(terms, sheet.holidays, result)
  claim divide_counted_spans(result, period, spans)

  stretches.label(terms, sheet.holidays, spans.filter(span => period.counts(span)))
}

fn attendance_of(terms: Terms, sheet: Timesheet, spans: [Span]) -> Attendance {
  proved require shifts.are_in_order(spans), shifts.are_spans_of(terms, spans, sheet.shifts)
  claim promises.records_attendance(terms, sheet, result) and result.present.size <= 31

  excused = all_excused(sheet)
  days = attendance.in_month(terms, sheet.month, sheet.employment, spans, excused)
  proof attendance_matches_shifts(terms, sheet, spans, excused, days)
  days
}

// A holiday or a date of leave is excused whether or not it's paid.
fn all_excused(sheet: Timesheet) -> List<Date> {
  claim every date: Date { result.has(date) == promises.is_excused(sheet, date) }

  sheet.excused + sheet.holidays + sheet.leave.flat_map(entry => entry.dates)
}

fn first_week_of(terms: Terms, month: YearMonth, labeled: [Stretch]) -> FirstWeek? {
  proved require stretches.are_apart(labeled)

  weekly = try terms.weekly
  first = month.first_day().day_number()
  week = stretches.week_start(terms, first)
  if week == first { return none }

  FirstWeek {
    // A week that began before the calendar did has no earlier date to give.
    first_date: Date.from_day_number(max(week, clock.first_day)),
    ordinary_minutes: stretches.carried_into(terms, labeled, first),
    clause: weekly.rate.clause,
  }
}
