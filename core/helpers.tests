// The contracts and timesheets that the tests share, and ways to read a payslip as text.

import time { Date, YearMonth }
import /wages
import ./clock { ClockTime }
import ./compiler
import ./earnings { Earning }
import ./employment { Employment }
import ./leave { Leave }
import ./payslips { Payslip, Timesheet }
import ./shifts { Shift }
import ./terms { Terms }
import ./time_off { TimeOff }

pub const usual_contract = """
    1: wages are in AED with 2 decimals
    2: pay 12.00 an hour
    3: a missing clock-out makes the day up to 8:00
    4.1: overtime after 8:00 a day pays 125%
    4.2: overtime after 40:00 a week from saturday pays 125%
    5.1: rest day friday pays 150%
    5.2: night from 22:00 to 04:00 adds 25%
    """

pub const noon_contract = """
    1: wages are in AED with 2 decimals
    2.1: pay 12.00 an hour
    2.2: a missing clock-out makes the day up to 8:00
    2.3: the workday begins at 12:00
    3.1: overtime after 8:00 a day pays 125%
    3.2: overtime after 45:00 a week from saturday pays 125%
    4: rest day friday pays 150%
    5.1: allowance meals is 15.00 a day present
    5.2: allowance attendance is 100.00 a month without absence
    8: deductions take at most 10% of gross pay
    """

pub const leave_contract = """
    1: wages are in AED with 2 decimals
    2.1: pay 12.00 an hour
    2.2: a missing clock-out makes the day up to 8:00
    3.1: overtime after 8:00 a day pays 125%
    3.2: overtime after 45:00 a week from saturday pays 125%
    4.1: rest day friday pays 150%
    4.2: night from 22:00 to 04:00 adds 25%
    5.1: allowance meals is 15.00 a day present
    5.2: allowance attendance is 100.00 a month without absence
    6.1: deductions take at most 10% of gross pay
    6.2: may deduct advance
    7.1: a day off counts as 8:00
    7.2: work on a public holiday pays 200%
    7.3: leave annual pays 100%
    7.4: leave sick pays 100% for 15 days then 50% for 30 days
    """

pub const joiner_contract = """
    # A made-up contract, for a worker who joins in mid-month.
    1: wages are in AED with 2 decimals
    2.1: pay 12.00 an hour
    2.2: a missing clock-out makes the day up to 8:00
    3.1: overtime after 8:00 a day pays 125%
    3.2: overtime after 45:00 a week from saturday pays 125%
    4.1: rest day friday pays 150%
    4.2: night from 22:00 to 04:00 adds 25%
    5.1: allowance housing is 400.00 a month
    5.2: allowance meals is 15.00 a day present
    5.3: allowance attendance is 100.00 a month without absence
    7.1: a day off counts as 8:00
    7.2: work on a public holiday pays 200%
    7.3: leave annual pays 100%
    """

pub fn usual_terms() -> Terms { compiler.compile(usual_contract) }

// Reads a time such as "2027-01-04 06:00", or "04 06:00" for one in January 2027. The 1st of that
// month is a Friday.
pub fn at(text: Str) -> ClockTime {
  ClockTime.read(text) else ClockTime.read("2027-01-{text}") else panic("that's not a time")
}

pub fn shift(clock_in: Str, clock_out: Str) -> Shift {
  Shift { clock_in: at(clock_in), clock_out: at(clock_out) }
}

pub fn open_shift(clock_in: Str) -> Shift { Shift { clock_in: at(clock_in), clock_out: none } }

// Returns the same hours on each of some days of January 2027.
pub fn daily_shifts(days: [Int], clock_in: Str, clock_out: Str) -> List<Shift> {
  days.map(day => shift("{day.zero_pad(2)} {clock_in}", "{day.zero_pad(2)} {clock_out}"))
}

// Day 32 is 1 February.
pub fn date(day: Int) -> Date {
  at("01 00:00").date.plus_days(day - 1) else panic("that's a date")
}

pub fn days_of_work(days: [Int]) -> List<Shift> {
  days.map(day => shift("{date(day)} 06:00", "{date(day)} 14:00"))
}

pub fn on_leave(kind: Str, days: [Int], used_before: Size = 0) -> Leave {
  Leave { kind, dates: days.map(date), used_before }
}

pub fn between(first: Int?, last: Int?) -> Employment {
  Employment { first_date: first.map(date), last_date: last.map(date) }
}

pub fn january(
  worked: [Shift],
  holidays: [Int] = [],
  leave: [Leave] = [],
  dates: Employment = Employment {},
) -> Timesheet {
  Timesheet {
    month: YearMonth { year: 2027, month: 1 },
    complete_from: at("2026-12-26 00:00").date,
    shifts: worked,
    holidays: holidays.map(date),
    leave,
    employment: dates,
  }
}

// Returns the same records as a timesheet for another month of 2027.
pub fn for_month(month: time.Month, sheet: Timesheet) -> Timesheet {
  Timesheet { ..sheet, month: YearMonth { year: 2027, month } }
}

pub fn pay(sheet: Timesheet, contract: Str = usual_contract) -> Payslip {
  wages.compile(contract).payslip(sheet)
}

pub fn hours(minutes: Int) -> Text { "{minutes / 60}:{(minutes % 60).zero_pad(2)}" }

// Returns a line's working, amount and clause.
pub fn line_text(line: Earning) -> Text {
  working = match line.basis {
    :base(category, paid) => "{hours(paid.minutes)} {category.name}"
    :night_premium(paid) => "{hours(paid.minutes)} night"
    :time_off(kind, paid) => "{hours(paid.minutes)} {name_of(kind)} off"
    :allowance(name, _, times, _) => "{times} {name}"
  }

  "{working} {line.amount} [{line.clause.reference}]"
}

// Returns the text of each line, apart from allowances that weren't earned.
pub fn lines(slip: Payslip) -> List<Text> {
  slip.earnings.filter(line => line.basis is not :allowance(_, _, 0, _)).map(line_text)
}

// Returns each day off's day of the month, kind, length and percentage.
pub fn days_off(slip: Payslip) -> List<Text> {
  slip.days_off.map(day => {
    percent = day.percent.text().without_trailing_zeros()
    "{day.date.day} {name_of(day.kind)} {hours(day.minutes)} {percent}%"
  })
}

fn name_of(kind: TimeOff) -> Text {
  if kind is :leave(name, _) { name } else { "holiday" }
}

pub fn used(slip: Payslip) -> List<Text> {
  slip.leave_used.map(one => "{one.kind} {one.before} to {one.after}")
}
