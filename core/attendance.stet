// Finds the workdays of a month on which a worker was present or absent.

import time { Date, YearMonth }
import ./clock { minutes_per_day }
import ./employment { Employment, includes_day }
import ./shifts { Span }
import ./stretches
import ./terms { Terms }

pub data Attendance {
  // The workdays that have a clock-in, with or without a clock-out.
  present: List<Date>,
  // The workdays of employment with no clock-in and no work, apart from rest days and excused days.
  absent: List<Date>,
}

pub spec fn follows_spans(
  days: Attendance,
  terms: Terms,
  month: YearMonth,
  employed: Employment,
  spans: [Span],
  excused: [Date],
) -> Bool {
  every date: Date {
    is_in_month =
      month.first_day().day_number() <= date.day_number() <= month.last_day().day_number()
    days.present.count_of(date) == (if is_in_month and has_clock_in(spans, date) { 1 } else { 0 })
      and days.absent.has(date)
        == (is_in_month
          and includes_day(employed, date.day_number())
          and is_absent(terms, spans, excused, date))
  }
}

pub fn in_month(
  terms: Terms,
  month: YearMonth,
  employed: Employment,
  spans: [Span],
  excused: [Date],
) -> Attendance {
  claim follows_spans(result, terms, month, employed, spans, excused) and result.present.size <= 31

  dates = month.first_day().through(month.last_day())
  Attendance {
    present: dates.filter(date => has_clock_in(spans, date)),
    absent: dates.filter(
      date => employed.includes(date) and is_absent(terms, spans, excused, date)
    ),
  }
}

fn has_clock_in(spans: [Span], date: Date) -> Bool {
  spans.any(span => span.workday == date.day_number())
}

// Work left over from an earlier workday counts. Otherwise a worker who clocked in just before a
// workday began would be absent for it.
fn is_absent(terms: Terms, spans: [Span], excused: [Date], date: Date) -> Bool {
  day = date.day_number()
  if stretches.is_rest_day(terms, day) or excused.has(date) { return false }
  not has_clock_in(spans, date)
    and not may_be_at_work(terms, spans, day * minutes_per_day + terms.workday_begins())
}

// A shift with no clock-out may have lasted the contract's whole day, even if it's paid for less
// because its workday has other work. The spans have to be in order.
fn may_be_at_work(terms: Terms, spans: [Span], minute: Int) -> Bool {
  latest = spans.last_where(span => span.start < minute) else return false
  minute < if latest.is_estimated { latest.start + terms.estimate.day_minutes } else { latest.end }
}
