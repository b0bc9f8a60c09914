import time { YearMonth }
import ./clock { ClockTime }
import ./compiler
import ./shifts { Shift }
import ./payslips { Timesheet }
import ./terms { Terms }

pub const contract_text = """
    1: wages are in AED with 2 decimals
    2: pay 12.00 an hour
    3: a missing clock-out makes the day up to 8:00
    4.1: overtime after 8:00 a day pays 125%
    4.2: overtime after 40:00 a week from saturday pays 125%
    5.1: rest day friday pays 150%
    5.2: night from 22:00 to 04:00 adds 25%
    """

pub const noon_contract_text = """
    1: wages are in AED with 2 decimals
    2.1: pay 12.00 an hour
    2.2: a missing clock-out makes the day up to 8:00
    2.3: the workday begins at 12:00
    3.1: overtime after 8:00 a day pays 125%
    3.2: overtime after 45:00 a week from saturday pays 125%
    4: rest day friday pays 150%
    5.1: allowance meals is 15.00 a day present
    5.2: allowance attendance is 100.00 a month without absence
    8: deductions take at most 10% of gross pay
    """

pub const leave_contract_text = """
    1: wages are in AED with 2 decimals
    2.1: pay 12.00 an hour
    2.2: a missing clock-out makes the day up to 8:00
    3.1: overtime after 8:00 a day pays 125%
    3.2: overtime after 45:00 a week from saturday pays 125%
    4.1: rest day friday pays 150%
    4.2: night from 22:00 to 04:00 adds 25%
    5.1: allowance meals is 15.00 a day present
    5.2: allowance attendance is 100.00 a month without absence
    6.1: deductions take at most 10% of gross pay
    6.2: may deduct advance
    7.1: a day off counts as 8:00
    7.2: work on a public holiday pays 200%
    7.3: leave annual pays 100%
    7.4: leave sick pays 100% for 15 days then 50% for 30 days
    """

pub const joiner_contract_text = """
    # A made-up contract, for a worker who joins in mid-month.
    1: wages are in AED with 2 decimals
    2.1: pay 12.00 an hour
    2.2: a missing clock-out makes the day up to 8:00
    3.1: overtime after 8:00 a day pays 125%
    3.2: overtime after 45:00 a week from saturday pays 125%
    4.1: rest day friday pays 150%
    4.2: night from 22:00 to 04:00 adds 25%
    5.1: allowance housing is 400.00 a month
    5.2: allowance meals is 15.00 a day present
    5.3: allowance attendance is 100.00 a month without absence
    7.1: a day off counts as 8:00
    7.2: work on a public holiday pays 200%
    7.3: leave annual pays 100%
    """

pub fn usual_terms() -> Terms { compiler.compile(contract_text) }

// Reads a time such as "2027-01-04 06:00", or "04 06:00" for one in January 2027. The 1st of that
// month is a Friday.
pub fn at(text: Str) -> ClockTime {
  ClockTime.read(text) else ClockTime.read("2027-01-{text}") else panic("that's not a time")
}

pub fn shift(clock_in: Str, clock_out: Str) -> Shift {
  Shift { clock_in: at(clock_in), clock_out: at(clock_out) }
}

pub fn open_shift(clock_in: Str) -> Shift { Shift { clock_in: at(clock_in), clock_out: none } }

// Returns the same hours on each of some days of January 2027.
pub fn daily_shifts(days: [Int], clock_in: Str, clock_out: Str) -> List<Shift> {
  days.map(day => shift("{day.zero_pad(2)} {clock_in}", "{day.zero_pad(2)} {clock_out}"))
}

pub fn january(worked: [Shift]) -> Timesheet {
  Timesheet {
    month: YearMonth { year: 2027, month: 1 },
    complete_from: at("2026-12-26 00:00").date,
    shifts: worked,
  }
}
