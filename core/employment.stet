// The dates between which a worker is employed.

import time { Date, YearMonth }

// Each date names a workday, and is included. Either may be left out, or lie outside the month.
pub data Employment { first_date: Date? = none, last_date: Date? = none }

// Dates that leave no workday of the month to pay.
pub type BadEmployment = last_before_first | outside_month

BadEmployment is Shown {
  fn text(self) -> Text {
    match self {
      :last_before_first => "the last date of employment is before the first"
      :outside_month => "the dates of employment take in none of the month"
    }
  }
}

pub fn Employment.includes(self, date: Date) -> Bool {
  (@first_date else date) <= date <= (@last_date else date)
}

pub fn Employment.overlaps(self, month: YearMonth) -> Bool {
  claim result == overlaps_month(self, month)

  earliest = max(@first_date else month.first_day(), month.first_day())

  // That's the workday that `overlaps_month` says exists.
  prove @includes(earliest) == includes_day(self, earliest.day_number())
  earliest <= month.last_day() and @includes(earliest)
}

pub spec fn includes_day(employed: Employment, day: Int) -> Bool {
  (employed.first_date is not some(first) or first.day_number() <= day)
    and (employed.last_date is not some(last) or day <= last.day_number())
}

pub spec fn is_reversed(employed: Employment) -> Bool {
  employed.first_date is some(first)
    and employed.last_date is some(last)
    and last.day_number() < first.day_number()
}

// At least one of the month's workdays is within the dates.
pub spec fn overlaps_month(employed: Employment, month: YearMonth) -> Bool {
  any day in month.first_day().day_number()..=month.last_day().day_number() {
    includes_day(employed, day)
  }
}

// The dates take in none of the month, and are called reversed just if they are.
pub spec fn is_reason(bad: BadEmployment, employed: Employment, month: YearMonth) -> Bool {
  not overlaps_month(employed, month) and (bad == :last_before_first) == is_reversed(employed)
}

// A month that's outside the dates passes if it has a shift, since no other month would pay that.
pub fn check(employed: Employment, month: YearMonth, has_shift: Bool) fails BadEmployment {
  claim succeeds == (overlaps_month(employed, month) or (has_shift and not is_reversed(employed)))
  claim if fails BadEmployment(bad) { is_reason(bad, employed, month) }

  if employed.first_date is some(first) and employed.last_date is some(last) and last < first {
    fail :last_before_first
  }

  if not has_shift and not employed.overlaps(month) { fail :outside_month }
}
