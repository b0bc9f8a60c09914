// What the payslips of two months promise together. It follows from what each promises alone.

import ./payslips { Payslip, Timesheet }
import ./promises
import ./shifts

// The earlier timesheet has the later month's first clock-in, or one before that in a month after
// its own.
pub spec fn has_next_clock_in(earlier: Timesheet, later: Timesheet) -> Bool {
  every shift in later.shifts {
    not promises.is_in_month(shift.clock_in.date, later.month) or any next in earlier.shifts {
      next.clock_in.date.day_number() > earlier.month.last_day().day_number()
        and next.clock_in.number() <= shift.clock_in.number()
    }
  }
}

// The later timesheet has each shift of the earlier month that was clocked out on or after its 1st.
pub spec fn has_last_night(earlier: Timesheet, later: Timesheet) -> Bool {
  every shift in earlier.shifts {
    if promises.is_in_month(shift.clock_in.date, earlier.month)
        and shift.clock_out is some(clock_out)
        and clock_out.date.day_number() >= later.month.first_day().day_number() {
      later.shifts.has(shift)
    }
  }
}

// The payslips share no clocked minute if either timesheet has the other's shifts at the month's
// end. For an estimate, it has to be the earlier one.
pub spec fn share_no_minute(
  earlier: Timesheet,
  first: Payslip,
  later: Timesheet,
  second: Payslip,
) -> Bool {
  every before in first.stretches {
    if has_next_clock_in(earlier, later)
        or (has_last_night(earlier, later) and not before.is_estimated) {
      every after in second.stretches { before.end.number() <= after.start.number() }
    }
  }
}

pub proof fn minutes_are_not_shared(
  earlier: Timesheet,
  first: Payslip,
  later: Timesheet,
  second: Payslip,
) {
  require earlier.month.last_day().day_number() < later.month.first_day().day_number()
  require promises.has_only_its_shifts(earlier, first), promises.has_only_its_shifts(later, second)
  require promises.stops_at_clock_ins(earlier, first), shifts.are_possible(later.shifts)
  claim share_no_minute(earlier, first, later, second)
}
