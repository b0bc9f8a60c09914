// The dates between which a worker is employed.

import time { Date }

// Each date names a workday, and is included. Either may be left out, or lie outside the month.
pub data Employment { first_date: Date? = none, last_date: Date? = none }

pub fn Employment.includes(self, date: Date) -> Bool {
  (@first_date else date) <= date <= (@last_date else date)
}

pub spec fn is_employed(employed: Employment, day: Int) -> Bool {
  (employed.first_date is not some(first) or first.day_number() <= day)
    and (employed.last_date is not some(last) or day <= last.day_number())
}
