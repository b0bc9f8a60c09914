// What the payslips of two months promise together. It follows from what each promises alone.

import ./payslips { Payslip, Timesheet }
import ./promises
import ./shifts { workday_of }
import ./stretches { Stretch }
import ./terms { Terms }

// The earlier timesheet has the later month's first clock-in, or one before that in a month after
// its own.
pub spec fn has_next_clock_in(terms: Terms, earlier: Timesheet, later: Timesheet) -> Bool {
  every shift in later.shifts {
    not promises.is_in_month(workday_of(terms, shift.clock_in), later.month)
      or any next in earlier.shifts {
        workday_of(terms, next.clock_in) > earlier.month.last_day().day_number()
          and next.clock_in.number() <= shift.clock_in.number()
      }
  }
}

// The later timesheet has each shift of the earlier month that was clocked out on or after its 1st.
pub spec fn has_last_night(terms: Terms, earlier: Timesheet, later: Timesheet) -> Bool {
  every shift in earlier.shifts {
    if promises.is_in_month(workday_of(terms, shift.clock_in), earlier.month)
        and shift.clock_out is some(clock_out)
        and clock_out.date.day_number() >= later.month.first_day().day_number() {
      later.shifts.has(shift)
    }
  }
}

// The payslips share no clocked minute if either timesheet has the other's shifts at the month's
// end. For an estimate, it has to be the earlier one.
pub spec fn share_no_minute(
  terms: Terms,
  earlier: Timesheet,
  first: Payslip,
  later: Timesheet,
  second: Payslip,
) -> Bool {
  every before in first.stretches {
    if has_next_clock_in(terms, earlier, later)
        or (has_last_night(terms, earlier, later) and not before.is_estimated) {
      every after in second.stretches { before.end.number() <= after.start.number() }
    }
  }
}

pub proof fn minutes_are_not_shared(
  terms: Terms,
  earlier: Timesheet,
  first: Payslip,
  later: Timesheet,
  second: Payslip,
) {
  require earlier.month.last_day().day_number() < later.month.first_day().day_number()
  require promises.has_only_its_shifts(terms, earlier, first),
    promises.has_only_its_shifts(terms, later, second)
  require promises.stops_at_clock_ins(terms, earlier, first), shifts.are_possible(later.shifts)
  claim share_no_minute(terms, earlier, first, later, second)
}

// The week that has the later month's 1st.
spec fn shared_week(terms: Terms, later: Timesheet) -> Int {
  stretches.week_start(terms, later.month.first_day().day_number())
}

// Both months have the same minutes, clocked or estimated, for that week's days before the 1st,
// and agree on which of those fall on a holiday.
pub spec fn agree_on_shared_days(
  terms: Terms,
  earlier: Timesheet,
  first: Payslip,
  later: Timesheet,
  second: Payslip,
) -> Bool {
  every day: Int, minute: Int {
    if shared_week(terms, later) <= day < later.month.first_day().day_number() {
      is_worked = promises.is_worked(terms, earlier, first.flags, day, minute)
      is_worked == promises.is_worked(terms, later, second.flags, day, minute)
        and (not is_worked or stretches.agree_on_date(earlier.holidays, later.holidays, minute))
    }
  }
}

pub spec fn share_one_limit(
  terms: Terms,
  first: Payslip,
  later: Timesheet,
  second: Payslip,
) -> Bool {
  weekly = terms.weekly else return true
  week = shared_week(terms, later)
  paid_earlier = stretches.ordinary_in_week(terms, first.stretches, week)
  promises.already_counted(second) == paid_earlier
    and paid_earlier + stretches.ordinary_in_week(terms, second.stretches, week)
      <= weekly.after_minutes
}

pub proof fn limit_is_shared(
  terms: Terms,
  earlier: Timesheet,
  first: Payslip,
  later: Timesheet,
  second: Payslip,
) {
  require earlier.month.last_day().day_number() + 1 == later.month.first_day().day_number()
  require promises.labels_each_minute(terms, earlier, first),
    promises.labels_each_minute(terms, later, second)
  require agree_on_shared_days(terms, earlier, first, later, second)
  claim share_one_limit(terms, first, later, second)

  week = shared_week(terms, later)
  prove every a: List<Stretch>, b: List<Stretch> {
    if promises.labels_counted_days(terms, earlier, first, a)
        and promises.labels_counted_days(terms, later, second, b) {
      share_one_limit(terms, first, later, second)
    }
  } by {
    stretches.week_carries_over(
      terms,
      earlier.holidays,
      a,
      later.holidays,
      b,
      week,
      later.month.first_day().day_number(),
    )
    stretches.earlier_days_are_not_in_week(terms, a, week, earlier.month.first_day().day_number())
  }
}
