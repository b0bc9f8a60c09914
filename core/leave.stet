// Checks the leave that a timesheet lists.

import time { Date, YearMonth }
import ./terms { Terms }

// One kind of leave on a timesheet. Its name is matched exactly.
pub data Leave {
  kind: Text,
  // In any order. A date counts once, and only if it's in the month.
  dates: List<Date>,
  // The caller decides when this count restarts.
  used_before: Size,
}

// Leave that can't be paid without a guess.
pub type BadLeave = unknown_kind(kind: Text) | repeated_kind(kind: Text) | two_kinds(date: Date)

// A LogLine escapes a kind that has a line break or a control character.
BadLeave is Shown {
  fn text(self) -> LogLine {
    match self {
      :unknown_kind(kind) => "the contract has no leave of the kind {kind}"
      :repeated_kind(kind) => "leave of the kind {kind} is given twice"
      :two_kinds(date) => "{date} is under two kinds of leave"
    }
  }
}

// Each kind is in the contract and is given once, and no date of the month is under two.
pub spec fn is_valid(terms: Terms, month: YearMonth, leave: [Leave]) -> Bool {
  has_valid_kinds(terms, leave) and every date: Date {
    not month.first_day().day_number() <= date.day_number() <= month.last_day().day_number()
      or leave.count(entry => entry.dates.has(date)) <= 1
  }
}

pub spec fn has_valid_kinds(terms: Terms, leave: [Leave]) -> Bool {
  every at, entry in leave {
    terms.leave_named(entry.kind) is not none
      and every earlier in 0..at { leave[earlier].kind != entry.kind }
  }
}

pub fn check(terms: Terms, month: YearMonth, leave: [Leave]) fails BadLeave {
  claim succeeds == is_valid(terms, month, leave)

  for at, entry in leave {
    invariant has_valid_kinds(terms, leave[..at])

    if terms.leave_named(entry.kind) is none { fail :unknown_kind(entry.kind) }
    if leave[..at].any(earlier => earlier.kind == entry.kind) { fail :repeated_kind(entry.kind) }
  }

  if leave.size < 2 { return }
  dates = month.first_day().through(month.last_day())
  clash = dates.first_where(date => leave.count(entry => entry.dates.has(date)) > 1)
  if clash is some(date) { fail :two_kinds(date) }
}
