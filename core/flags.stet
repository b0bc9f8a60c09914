// Finds the shifts that the office should settle with the worker.

part flag_claims, flag_proofs

import time { Date, YearMonth }
import ./clock { ClockTime }
import ./payslips { Timesheet }
import ./periods { Period }
import ./promises
import ./shifts { Shift, Span, start_of, workday_of }
import ./terms { Clause, Terms }

// Something that the office should settle with the worker, since it may change the pay.
pub type Flag =
  | missing_clock_out(clock_in: ClockTime, estimated_minutes: Size, clause: Clause)
  // It's paid as clocked, but a clock-out and the next clock-in may both be missing.
  | longer_than_a_day(clock_in: ClockTime, minutes: Size)
  // It's paid in full, but its workday is before the first date or after the last.
  | outside_employment(clock_in: ClockTime)

// Returns the flags for the timesheet's month, earliest first.
pub fn in_month(terms: Terms, sheet: Timesheet, spans: [Span]) -> List<Flag> {
  proved require shifts.are_resolved(terms, spans, sheet.shifts)
  claim cover_doubtful_shifts(terms, sheet, result)
  claim cover_work_outside_dates(terms, sheet, result)
  claim are_justified(terms, sheet, result)
  claim are_in_order(result)
  claim have_fair_estimates(terms, sheet, result)
  claim match_spans(terms, sheet, result, spans)

  period = Period(terms, sheet.month)
  var flags = List<Flag>()
  for at, span in spans {
    invariant are_in_order(flags)
    invariant match_spans(terms, sheet, flags, spans[..at])
    invariant have_estimates_of(terms, sheet.month, flags, spans[..at])

    if not affects(terms, period, span) { continue }

    if clock_flag(terms, span) is some(flag) { flags.push(flag) }
    if period.pays(span) and not sheet.employment.includes(Date.from_day_number(span.workday)) {
      flags.push(:outside_employment(span.clock_in()))
    }
  }

  proof flags_match_shifts(terms, sheet, flags, spans)
  proof estimates_are_fair(terms, sheet, flags, spans)
  flags
}

// A long shift from before the days that count still changes the attendance, if it reaches the 1st.
fn affects(terms: Terms, period: Period, span: Span) -> Bool {
  opening = period.first * clock.minutes_per_day + terms.workday_begins()
  period.counts(span) or span.start < opening < span.end
}

fn clock_flag(terms: Terms, span: Span) -> Flag? {
  (clock_in, minutes) = (span.clock_in(), span.end - span.start)
  if span.is_estimated {
    return :missing_clock_out(clock_in, minutes, terms.estimate.clause)
  }

  if minutes > clock.minutes_per_day { :longer_than_a_day(clock_in, minutes) } else { none }
}
