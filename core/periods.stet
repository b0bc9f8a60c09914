// Says which workdays a month's payslip pays, and which earlier ones it has to count.

import time { Date, DayNumber, YearMonth }
import ./clock
import ./shifts { Span }
import ./stretches
import ./terms { Terms }

// A month's workdays run from `first` to `last`. Those from `counted_from` on can affect its pay.
pub data Period { counted_from: DayNumber, first: DayNumber, last: DayNumber }

pub fn Period.new(terms: Terms, month: YearMonth) -> Period {
  Period {
    counted_from: needed_from(terms, month).day_number(),
    first: month.first_day().day_number(),
    last: month.last_day().day_number(),
  }
}

pub fn Period.pays(self, span: Span) -> Bool { @first <= span.workday <= @last }

pub fn Period.counts(self, span: Span) -> Bool { @counted_from <= span.workday <= @last }

// Returns the first day whose shifts can affect the month's pay. That's never later than the eve of
// the 1st, since work that's left over from that night keeps the 1st from being an absence.
pub fn needed_from(terms: Terms, month: YearMonth) -> Date {
  claim result.day_number() <= month.first_day().day_number()

  first = month.first_day().day_number()
  since = min(stretches.week_start(terms, first), first - 1)
  Date.from_day_number(max(since, clock.first_day))
}
