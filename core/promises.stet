// What a payslip promises the worker. wages.stet claims each of these of the function that Go
// calls.

import time { Date, YearMonth }
import ./deductions
import ./earnings
import ./payslips { Payslip, Timesheet }
import ./shifts { Shift }
import ./stretches { Stretch }
import ./terms { Terms }

spec fn is_in_month(date: Date, month: YearMonth) -> Bool {
  month.first_day().day_number() <= date.day_number() <= month.last_day().day_number()
}

// Every clocked minute of the month's shifts is in a stretch, and no minute is in two.
pub spec fn has_each_minute_once(sheet: Timesheet, slip: Payslip) -> Bool {
  stretches.are_apart(slip.stretches) and every shift in sheet.shifts {
    if shift.clock_out is some(clock_out) and is_in_month(shift.clock_in.date, sheet.month) {
      every minute in shift.clock_in.number()..clock_out.number() {
        any stretch in slip.stretches { stretches.covers(stretch, minute) }
      }
    }
  }
}

// Every stretch comes from one of the month's shifts.
pub spec fn has_only_its_shifts(sheet: Timesheet, slip: Payslip) -> Bool {
  every stretch in slip.stretches {
    is_in_month(stretch.workday, sheet.month)
      and any shift in sheet.shifts { comes_from(stretch, shift) }
  }
}

spec fn comes_from(stretch: Stretch, shift: Shift) -> Bool {
  stretch.workday == shift.clock_in.date
    and shift.clock_in.number() <= stretch.start.number()
    and match shift.clock_out {
      some(clock_out) => not stretch.is_estimated and stretch.end.number() <= clock_out.number()
      none => stretch.is_estimated
    }
}

// The ordinary rate is never paid beyond a limit, or on a rest day.
pub spec fn limits_ordinary_time(terms: Terms, slip: Payslip) -> Bool {
  stretches.keep_to_limits(terms, slip.stretches)
    and every stretch in slip.stretches { stretches.respects_rest(terms, stretch) }
}

// The lines pay for just the stretches, at the contract's rates, and add up to the gross.
pub spec fn can_be_checked(terms: Terms, slip: Payslip) -> Bool {
  earnings.pay_for(slip.earnings, slip.stretches)
    and slip.gross == slip.earnings.sum(line => line.amount)
    and every line in slip.earnings {
      earnings.adds_up(line) and earnings.follows_contract(line, terms)
    }
}

// Each allowance is listed once, and paid as often as the payslip's attendance earns it.
pub spec fn pays_each_allowance(terms: Terms, slip: Payslip) -> Bool {
  earnings.grant_allowances(slip.earnings, terms.allowances, slip.attendance)
}

pub spec fn flags_missing_clock_outs(sheet: Timesheet, slip: Payslip) -> Bool {
  every shift in sheet.shifts {
    if shift.clock_out is none and is_in_month(shift.clock_in.date, sheet.month) {
      slip.flags.any(flag => flag is :missing_clock_out(at, _, _) and at == shift.clock_in)
    }
  }
}

// A day with a clock-in is never an absence, whether or not it has a clock-out.
pub spec fn counts_clock_ins_as_present(sheet: Timesheet, slip: Payslip) -> Bool {
  every shift in sheet.shifts {
    not slip.attendance.absent.has(shift.clock_in.date)
      and (slip.attendance.present.has(shift.clock_in.date)
        == is_in_month(shift.clock_in.date, sheet.month))
  }
}

pub spec fn keeps_to_the_cap(terms: Terms, slip: Payslip) -> Bool {
  slip.deducted == slip.deductions.sum(line => line.taken)
    and deductions.is_within_cap(terms, slip.deducted, slip.gross)
    and slip.net == slip.gross - slip.deducted
}

// No more is taken than was asked for, and only under categories that the contract allows.
pub spec fn deducts_only_what_is_allowed(terms: Terms, sheet: Timesheet, slip: Payslip) -> Bool {
  slip.deductions.map(line => line.request) == sheet.deductions and every line in slip.deductions {
    line.taken <= line.request.amount
      and (line.taken == 0 or deductions.may_deduct(terms, line.request.category))
  }
}

// The cap, the rulings and the clauses that the payslip shows are the ones that were applied.
pub spec fn explains_deductions(terms: Terms, slip: Payslip) -> Bool {
  deductions.is_cap_of(slip.cap, terms, slip.gross)
    and deductions.are_explained(terms, slip.deductions, slip.cap?.amount else 0)
}
