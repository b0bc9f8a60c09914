// Sets the payslips of two neighboring months side by side, for the week and the night that they
// share.

import random
import time { Date, YearMonth }
import /core/helpers { at, january, joiner_contract, lines, open_shift, pay, shift, usual_contract }
import /core/payslips { Payslip, Timesheet }
import /core/stretches { Stretch }
import /wages { Contract }
import ./cases { Case }

// Returns a timesheet for the month with no more shifts or holidays than README.md asks for.
fn as_asked(
  contract: Contract,
  whole: Timesheet,
  month: YearMonth,
  workday_begins: Int? = none,
) -> Timesheet {
  since = contract.needed_from(month)
  var shifts = whole.shifts.filter(one => (one.clock_out else one.clock_in).date >= since)
  shifts.sort_by(one => one.clock_in.number())
  end = (month.last_day().day_number() + 1) * 1440 + (workday_begins else 0)
  shifts.truncate(shifts.count(one => one.clock_in.number() < end) + 1)

  // A shift with no clock-out may last a day.
  paid = shifts.filter(one => one.clock_in.number() < end)
  ends = paid.map(one => one.clock_out?.number() else (one.clock_in.number() + 1440))
  last = (ends + [month.last_day().day_number() * 1440]).max() else never
  holidays = whole.holidays.filter(date => since <= date and date.day_number() * 1440 <= last)
  Timesheet { ..whole, month, complete_from: since, shifts, holidays }
}

test "shifts and holidays that aren't asked for can't change a payslip" (seed: u64) {
  var rng = random.new(seed)
  drawn = cases.draw(edit rng)
  (contract, whole) = (wages.compile(drawn.rules.contract_text()), drawn.timesheet(edit rng))

  asked = as_asked(contract, whole, drawn.month, drawn.rules.workday_begins)
  expect Payslip { ..contract.payslip(asked), other_months: [] }
    == Payslip { ..contract.payslip(whole), other_months: [] }
}

test "settling a doubtful shift can't change a payslip that didn't flag it" (seed: u64) {
  set_time_limit(120s)
  var rng = random.new(seed)
  drawn = cases.draw(edit rng)
  (contract, whole) = (wages.compile(drawn.rules.contract_text()), drawn.timesheet(edit rng))
  slip = contract.payslip(whole)
  flagged = slip.flags.map(flag => match flag {
    :missing_clock_out(clock_in, _, _) | :longer_than_a_day(clock_in, _) => clock_in
    :outside_employment(_) => panic("this case has no dates")
  })

  var settled = copy whole
  for edit one in settled.shifts {
    start = drawn.minute_of(one.clock_in)
    is_doubtful = one.clock_out is not some(clock_out) or drawn.minute_of(clock_out) - start > 1440
    if is_doubtful and not flagged.has(one.clock_in) { one.clock_out = drawn.time_of(start + 1) }
  }

  expect contract.payslip(settled) == slip
}

// Draws a case, and returns the stretches of all three of its months' payslips.
fn three_months(seed: u64) -> (Case, List<Stretch>) {
  var rng = random.new(seed)
  drawn = cases.draw(edit rng)
  (contract, whole) = (wages.compile(drawn.rules.contract_text()), drawn.timesheet(edit rng))

  var paid = List<Stretch>()
  for offset in -1..=1 {
    month = drawn.month.plus_months(offset) else panic("that's a month")
    asked = as_asked(contract, whole, month, drawn.rules.workday_begins)
    paid.append(contract.payslip(asked).stretches)
  }

  (drawn, paid)
}

test "neighboring payslips pay each clocked minute once between them" (seed: u64) {
  set_time_limit(120s)
  (drawn, paid) = three_months(seed)
  var times_paid = List.filled(60 * 1440, 0)
  for stretch in paid {
    for minute in drawn.minute_of(stretch.start)..drawn.minute_of(stretch.end) {
      times_paid[minute] += 1
    }
  }

  expect times_paid.max() == 1
  for card in drawn.cards {
    expect not times_paid[card.start..card.end else card.start].has(0)
  }
}

test "a week that two payslips share has one limit" (seed: u64) {
  (drawn, paid) = three_months(seed)
  if drawn.rules.weekly_percent == 0 { return }

  var ordinary_by_week = Map<Date, Int>()
  for stretch in paid {
    days_in = (stretch.workday.weekday() + 7 - drawn.rules.week_start) % 7
    week = stretch.workday.plus_days(-days_in) else panic("that's a date")
    edit ordinary = ordinary_by_week.get_or_insert(week, 0)
    if stretch.category == :ordinary { ordinary += stretch.minutes }

    expect ordinary <= drawn.rules.weekly_limit
    if stretch.category == :weekly_overtime { expect ordinary == drawn.rules.weekly_limit }
  }
}

test "a payslip shows the ordinary minutes that last month paid in its first week" (seed: u64) {
  var rng = random.new(seed)
  drawn = cases.draw(edit rng)
  (contract, whole) = (wages.compile(drawn.rules.contract_text()), drawn.timesheet(edit rng))
  slip = contract.payslip(as_asked(contract, whole, drawn.month, drawn.rules.workday_begins))

  days_in = (drawn.month.first_day().weekday() + 7 - drawn.rules.week_start) % 7
  expect (slip.first_week is none) == (drawn.rules.weekly_percent == 0 or days_in == 0)
  week = slip.first_week else return
  expect drawn.month.first_day().plus_days(-days_in) == week.first_date

  earlier = as_asked(contract, whole, week.first_date.year_month(), drawn.rules.workday_begins)
  paid = contract.payslip(earlier).stretches.filter(one => one.workday >= week.first_date)
  expect week.ordinary_minutes
    == paid.sum(one => if one.category == :ordinary { one.minutes } else { 0 })
}

test "a leap day's night is paid in February, and counts toward March's first week" {
  sheet = Timesheet {
    month: YearMonth { year: 2028, month: 2 },
    complete_from: at("2028-01-29 00:00").date,
    shifts: [shift("2028-02-29 18:00", "2028-03-01 06:00")],
  }

  february = pay(sheet, joiner_contract)
  expect lines(february) == [
    "8:00 ordinary 9600 [2.1]",
    "4:00 daily_overtime 6000 [3.1]",
    "6:00 night 1800 [4.2]",
    "1 housing 40000 [5.1]",
    "1 meals 1500 [5.2]",
  ]

  expect february.gross == 58_900

  march = pay(Timesheet { ..sheet, month: YearMonth { year: 2028, month: 3 } }, joiner_contract)
  expect march.stretches == [] and march.gross == 40_000
  expect march.first_week is some(week)
    and "{week.first_date}" == "2028-02-26"
    and week.ordinary_minutes == 480
}

const december = YearMonth { year: 2026, month: 12 }

test "a long shift from before the date that's asked for keeps the 1st from being an absence" {
  contract = wages.compile(usual_contract.replace("4.2: ", "# ").replace("5.1: ", "# "))
  whole = january([shift("2026-12-30 20:00", "01 04:00")])
  slip = contract.payslip(as_asked(contract, whole, whole.month))
  expect slip.stretches == [] and slip.attendance.absent.first() == at("02 00:00").date
}

// December can't know of a shift that it isn't given. README.md warns the caller of this.
test "an estimate that ran into the next month's shift is flagged again at its true length" {
  contract = wages.compile(usual_contract.replace("4.2: ", each("4.2: ", "# ")))
  (night, early) = (open_shift("2026-12-31 22:00"), shift("01 02:00", "01 10:00"))
  expect contract.payslip(as_asked(contract, january([night]), december)).flags
    is [:missing_clock_out(_, 480, _)]

  both = january([night, early])
  expect contract.payslip(as_asked(contract, both, each(december, both.month))).flags
    is [:missing_clock_out(_, 240, _)]
}
