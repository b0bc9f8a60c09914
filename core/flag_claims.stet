// What a payslip's flags promise. wages.stet claims these of the function that Go calls.

part of flags

// Each relevant shift is flagged if it has no clock-out, or is longer than a day.
pub spec fn cover_doubtful_shifts(terms: Terms, sheet: Timesheet, flags: [Flag]) -> Bool {
  every shift in sheet.shifts {
    if is_relevant(terms, sheet.month, shift)
        and (shift.clock_out is none or shifts.clocked_minutes(shift) > 1440) {
      any flag in flags {
        is_about_clock(flag) and is_flag_of(terms, sheet, flag, shift)
      }
    }
  }
}

// The shift began in a workday that counts, or is clocked as running into the month from before.
spec fn is_relevant(terms: Terms, month: YearMonth, shift: Shift) -> Bool {
  opening = start_of(terms, month.first_day().day_number())
  promises.is_counted(terms, month, workday_of(terms, shift.clock_in))
    or (shift.clock_out is some(clock_out)
      and shift.clock_in.number() < opening < clock_out.number())
}

// A flag is about either its shift's clock times or the dates of employment.
spec fn is_about_clock(flag: Flag) -> Bool {
  match flag {
    :missing_clock_out(_, _, _) | :longer_than_a_day(_, _) => true
    :outside_employment(_) => false
  }
}

// Each of the month's shifts is flagged if its workday is before the first date or after the last.
pub spec fn cover_work_outside_dates(terms: Terms, sheet: Timesheet, flags: [Flag]) -> Bool {
  every shift in sheet.shifts {
    if is_paid_outside_dates(sheet, workday_of(terms, shift.clock_in)) {
      flags.has(:outside_employment(shift.clock_in))
    }
  }
}

spec fn is_paid_outside_dates(sheet: Timesheet, workday: time.DayNumber) -> Bool {
  promises.is_in_month(workday, sheet.month)
    and promises.is_outside_dates(sheet, Date.from_day_number(workday))
}

// Nothing else is flagged: each flag is true of a relevant shift.
pub spec fn are_justified(terms: Terms, sheet: Timesheet, flags: [Flag]) -> Bool {
  every flag in flags {
    any shift in sheet.shifts {
      is_relevant(terms, sheet.month, shift) and is_flag_of(terms, sheet, flag, shift)
    }
  }
}

spec fn is_flag_of(terms: Terms, sheet: Timesheet, flag: Flag, shift: Shift) -> Bool {
  flagged_at(flag) == shift.clock_in and match flag {
    :missing_clock_out(_, _, clause) => shift.clock_out is none and clause == terms.estimate.clause
    :longer_than_a_day(_, minutes) => minutes == shifts.clocked_minutes(shift) and minutes > 1440
    :outside_employment(at) => is_paid_outside_dates(sheet, workday_of(terms, at))
  }
}

spec fn flagged_at(flag: Flag) -> ClockTime {
  match flag {
    :missing_clock_out(at, _, _) | :longer_than_a_day(at, _) | :outside_employment(at) => at
  }
}

// The flags go by their shifts' clock-ins, and none is repeated.
pub spec fn are_in_order(flags: [Flag]) -> Bool {
  every later in 0..flags.size {
    every earlier in 0..later { comes_before(flags[earlier], flags[later]) }
  }
}

// A shift's flag for the dates follows its other one.
spec fn comes_before(first: Flag, second: Flag) -> Bool {
  (earlier, later) = (flagged_at(first).number(), flagged_at(second).number())
  earlier < later or (earlier == later and is_about_clock(first) and not is_about_clock(second))
}

// An estimate makes its workday up to the contract's length, and no further. Only the next clock-in
// or the end of the calendar stops it sooner.
pub spec fn have_fair_estimates(terms: Terms, sheet: Timesheet, flags: [Flag]) -> Bool {
  every flag in flags {
    if flag is :missing_clock_out(at, minutes, _) {
      is_fair_estimate(terms, sheet, flags, at, minutes)
    }
  }
}

spec fn is_fair_estimate(
  terms: Terms,
  sheet: Timesheet,
  flags: [Flag],
  at: ClockTime,
  minutes: Int,
) -> Bool {
  (day, end) = (workday_of(terms, at), at.number() + minutes)
  in_day = shifts.clocked_on(terms, sheet.shifts, day) + estimated_on(terms, flags, day)
  is_cut_short = end == clock.last_minute
    or (minutes > 0 and any next in sheet.shifts { next.clock_in.number() == end })

  (in_day >= terms.estimate.day_minutes or is_cut_short)
    and (in_day <= terms.estimate.day_minutes or minutes == 0)
}

spec fn estimated_on(terms: Terms, flags: [Flag], day: Int) -> Int {
  flags.sum(flag => if flag is :missing_clock_out(at, minutes, _) and workday_of(terms, at) == day {
    minutes
  } else {
    0
  })
}
