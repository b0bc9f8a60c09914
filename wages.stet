// Turns a contract's pay rules and a month's clock times into a payslip that a worker can check.

import time { Date, YearMonth }
import ./core/clock
import ./core/compiler
import ./core/earnings { TooLarge }
import ./core/employment { BadEmployment }
import ./core/flags
import ./core/leave { BadLeave }
import ./core/months
import ./core/payslips { Payslip, StartsTooLate, Timesheet }
import ./core/periods
import ./core/promises
import ./core/shifts { BadShift }
import ./core/terms { Terms }

// A compiled contract. It never changes, so any number of callers can share one.
pub type Contract { terms: Terms }

// Compiles a contract's text, or says which line is wrong and why.
export fn compile(source: Str) -> Contract fails compiler.BadContract {
  claim never panics
  claim terminates
  claim if succeeds { compiler.are_terms_of(result.terms, source) }
  claim if succeeds { compiler.is_all_numbered(source) }
  claim if succeeds { compiler.can_pay_days_off(result.terms) }

  Contract { terms: compiler.compile(source) }
}

// Returns the date from which the month's timesheet has to be complete. That's the day before the
// 1st, or with weekly overtime, the start of the 1st's week if that's earlier.
export fn Contract.needed_from(self, month: YearMonth) -> Date {
  claim never panics
  claim result.day_number() == max(promises.first_counted(@terms, month), clock.first_day)

  periods.needed_from(@terms, month)
}

// Works out one worker's pay for one month.
export fn Contract.payslip(self, sheet: Timesheet) -> Payslip
    fails BadShift | StartsTooLate | TooLarge | BadLeave | BadEmployment {
  // A valid timesheet gets a payslip, and no other does.
  claim never panics
  claim terminates
  claim (fails StartsTooLate) == not promises.goes_back_far_enough(@terms, sheet)
  claim (fails BadShift)
    == (promises.goes_back_far_enough(@terms, sheet) and not shifts.are_possible(sheet.shifts))
  claim (fails BadLeave) == promises.has_only_bad_leave(@terms, sheet)
  claim if fails TooLarge(_) { not earnings.is_modest(@terms) }
  claim if fails BadEmployment(bad) { employment.is_reason(bad, sheet.employment, sheet.month) }
  claim if fails BadEmployment(_) { not promises.owes_for_work(@terms, sheet) }
  claim if succeeds { promises.has_a_workday_to_pay(@terms, sheet) }

  // The heading has the month, dates, currency and workday that were given.
  claim if succeeds { promises.repeats_what_was_given(@terms, sheet, result) }

  // Every worked minute is paid once, wherever the dates lie.
  claim if succeeds { promises.has_each_minute_once(@terms, sheet, result) }
  claim if succeeds { promises.has_the_worked_minutes(@terms, sheet, result) }
  claim if succeeds { promises.has_only_its_shifts(@terms, sheet, result) }
  claim if succeeds { promises.stops_at_clock_ins(@terms, sheet, result) }

  // Each minute has one base category, which is the best paid that covers it.
  claim if succeeds { promises.labels_each_minute(@terms, sheet, result) }
  claim if succeeds { promises.limits_ordinary_time(@terms, result) }
  claim if succeeds { promises.pays_holidays_their_rate(@terms, sheet, result) }

  // The payslip alone shows where each week's overtime begins.
  claim if succeeds { promises.names_the_first_week(@terms, result) }
  claim if succeeds { promises.shows_where_overtime_begins(@terms, result) }

  // A missing clock-out, a holiday or leave is never treated as an absence.
  claim if succeeds {
    promises.records_attendance(@terms, sheet, result.attendance)
  }

  claim if succeeds { promises.counts_clock_ins_as_present(@terms, sheet, result) }
  claim if succeeds { promises.excuses_holidays_and_leave(sheet, result) }

  // The days off are those that are owed, and nobody is paid off for too much.
  claim if succeeds { promises.lists_days_off(@terms, sheet, result) }
  claim if succeeds { promises.pays_off_only_what_is_short(@terms, result) }
  claim if succeeds { promises.keeps_to_steps(@terms, sheet, result) }

  // Nobody is absent, off or charged leave outside their first and last dates.
  claim if succeeds { promises.keeps_within_employment(sheet, result) }

  // Each amount follows from the contract, and the lines pay just what the payslip lists.
  claim if succeeds { promises.can_be_checked(@terms, result) }
  claim if succeeds { promises.pays_each_allowance(@terms, result) }
  claim if succeeds { earnings.pay_for_days_off(result.earnings, result.days_off) }

  // Deductions never exceed the cap, or use a forbidden category.
  claim if succeeds { promises.keeps_to_the_cap(@terms, result) }
  claim if succeeds { promises.deducts_only_what_is_allowed(@terms, sheet, result) }
  claim if succeeds { promises.explains_deductions(@terms, result) }

  // A missing clock-out, a long shift and work outside the dates are flagged, and nothing else is.
  claim if succeeds { flags.cover_doubtful_shifts(@terms, sheet, result.flags) }
  claim if succeeds { flags.cover_work_outside_dates(@terms, sheet, result.flags) }
  claim if succeeds { flags.are_justified(@terms, sheet, result.flags) }
  claim if succeeds { flags.are_in_order(result.flags) }
  claim if succeeds { flags.have_fair_estimates(@terms, sheet, result.flags) }

  payslips.make(@terms, sheet)
}

// Nobody is absent because a clock-out is missing, from a shift that fitted in the contract's day.
pub proof fn missing_clock_outs_add_no_absence(
  contract: Contract,
  clocked: Timesheet,
  forgotten: Timesheet,
) {
  require promises.only_lacks_clock_outs(contract.terms, forgotten, clocked)
  claim if contract.payslip(clocked) returns full and contract.payslip(forgotten) returns slip {
    every date in slip.attendance.absent { full.attendance.absent.has(date) }
  }

  if contract.payslip(clocked) returns full and contract.payslip(forgotten) returns slip {
    payslips.no_absence_is_added(
      contract.terms, clocked, full.attendance, forgotten, slip.attendance,
    )
  }
}

// No minute is paid in two months, if their timesheets have the shifts around the month's end.
pub proof fn months_share_no_minute(contract: Contract, earlier: Timesheet, later: Timesheet) {
  require earlier.month.last_day() < later.month.first_day()
  claim if contract.payslip(earlier) returns first and contract.payslip(later) returns second {
    months.share_no_minute(contract.terms, earlier, first, later, second)
  }

  if contract.payslip(earlier) returns first and contract.payslip(later) returns second {
    months.minutes_are_not_shared(contract.terms, earlier, first, later, second)
  }
}

// A week that two months share has one limit, and the later shows the ordinary minutes that the
// earlier paid in it, if they agree on the work and the holidays in its days before the 1st.
pub proof fn months_share_a_weekly_limit(contract: Contract, earlier: Timesheet, later: Timesheet) {
  require earlier.month.last_day().day_number() + 1 == later.month.first_day().day_number()
  claim if contract.payslip(earlier) returns first
      and contract.payslip(later) returns second
      and months.agree_on_shared_days(contract.terms, earlier, first, later, second) {
    months.share_one_limit(contract.terms, first, later, second)
  }

  if contract.payslip(earlier) returns first
      and contract.payslip(later) returns second
      and months.agree_on_shared_days(contract.terms, earlier, first, later, second) {
    months.limit_is_shared(contract.terms, earlier, first, later, second)
  }
}
