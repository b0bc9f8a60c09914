// Pays workers who join or go home. The dates are in January 2027, unless they say otherwise.

import random
import time { Date, YearMonth }
import /core/deductions { Request }
import /core/earnings { TooLarge }
import /core/employment { BadEmployment, Employment }
import /core/helpers {
  at, between, date, days_of_work, for_month, january, joiner_contract, line_text, lines, on_leave,
  open_shift, pay, shift, used,
}
import /core/leave { BadLeave }
import /core/payslips { Payslip, StartsTooLate, Timesheet }
import /core/shifts { BadShift, Shift }
import ./cases

fn joiner(dates: Employment) -> Timesheet {
  january(days_of_work([20, 21, 23, 24, 26, 27, 28, 30, 31]), [4, 19, 25], dates: dates)
}

test "before the first date there's no absence, and no holiday is paid" {
  slip = pay(joiner(between(20, none)), joiner_contract)
  expect lines(slip) == [
    "72:00 ordinary 86400 [2.1]",
    "8:00 holiday off 9600 [7.1]",
    "1 housing 40000 [5.1]",
    "9 meals 13500 [5.2]",
    "1 attendance 10000 [5.3]",
  ]

  expect slip.gross == 159_500 and slip.attendance.absent == []
  expect slip.days_off is [day] and day.date == date(25)
  expect slip.employment == between(20, none)
}

test "dates that take in the whole month pay the same as none" {
  slip = pay(joiner(Employment {}), joiner_contract)
  expect lines(slip) == [
    "72:00 ordinary 86400 [2.1]",
    "24:00 holiday off 28800 [7.1]",
    "1 housing 40000 [5.1]",
    "9 meals 13500 [5.2]",
  ]

  expect slip.gross == 168_700 and slip.attendance.absent.size == 14

  years = Employment { first_date: Date.parse("2020-03-01"), last_date: Date.parse("2030-12-31") }
  employed = each(years, between(1, 31))
  expect pay(joiner(employed), joiner_contract) == Payslip { ..slip, employment: employed }
}

test "after the last date there's no absence, and no leave is paid or used" {
  annual = on_leave("annual", [10, 11, 12, 13, 14], 2)
  worked = days_of_work([2, 3, 4, 5, 6, 7, 9])
  slip = pay(january(worked, [19], [annual], dates: between(none, 12)), joiner_contract)
  expect lines(slip) == [
    "53:00 ordinary 63600 [2.1]",
    "3:00 weekly_overtime 4500 [3.2]",
    "24:00 annual off 28800 [7.3]",
    "1 housing 40000 [5.1]",
    "7 meals 10500 [5.2]",
    "1 attendance 10000 [5.3]",
  ]

  expect slip.gross == 157_400 and slip.attendance.absent == [] and used(slip) == ["annual 2 to 5"]
}

test "both dates are included" {
  off = pay(january([], [3, 4, 5], dates: between(4, 4)), joiner_contract)
  expect lines(off)
    == ["8:00 holiday off 9600 [7.1]", "1 housing 40000 [5.1]", "1 attendance 10000 [5.3]"]
  expect off.gross == 59_600 and off.days_off is [day] and day.date == date(4)

  missed = pay(january([], dates: between(4, 4)), joiner_contract)
  expect missed.gross == 40_000 and missed.attendance.absent == [date(4)]
}

test "a holiday after the last date still prices the last night" {
  contract = "{joiner_contract}\n2.3: the workday begins at 12:00"
  slip = pay(january([shift("18 18:00", "19 06:00")], [19], dates: between(18, 18)), contract)
  expect lines(slip) == [
    "6:00 ordinary 7200 [2.1]",
    "6:00 holiday 14400 [7.2]",
    "6:00 night 1800 [4.2]",
    "1 housing 40000 [5.1]",
    "1 meals 1500 [5.2]",
    "1 attendance 10000 [5.3]",
  ]

  expect slip.gross == 74_900 and slip.days_off == []
}

test "leave outside the dates is still checked" {
  given =
    january([], [], [on_leave("annual", [4]), on_leave("sick", [4])], dates: between(20, none))
  expect pay(given, joiner_contract) fails BadLeave.unknown_kind("sick")

  contract = "{joiner_contract}\n7.4: leave sick pays 50%"
  expect pay(given, contract) fails BadLeave.two_kinds(date(4))
}

test "work outside the dates is still paid, but isn't made up with time off" {
  worked = [shift("03 06:00", "03 09:00"), open_shift("05 06:00"), shift("06 06:00", "06 07:00")]
  given = january(worked, [3], [on_leave("annual", [6])], dates: between(4, 4))
  slip = pay(given, joiner_contract)
  expect lines(slip) == [
    "9:00 ordinary 10800 [2.1]",
    "3:00 holiday 7200 [7.2]",
    "1 housing 40000 [5.1]",
    "3 meals 4500 [5.2]",
  ]

  expect used(slip) == ["annual 0 to 0"]
  expect slip.flags is [
    :outside_employment(_),
    :missing_clock_out(_, 480, _),
    :outside_employment(_),
    :outside_employment(_),
  ]
}

test "a shift outside the dates is paid in full, and flagged" {
  slip = pay(january(days_of_work([20]), dates: between(none, 1)), joiner_contract)
  expect slip.gross == 61_100 and slip.flags == [:outside_employment(at("20 06:00"))]
}

test "the flag for the dates follows a shift's other one, even if its estimate has no minutes" {
  (empty, long) = (open_shift("20 05:00"), shift("20 06:00", "21 06:01"))
  given = january([long, empty], dates: each(between(none, 19), between(21, none)))
  flags = pay(given, joiner_contract).flags
  expect flags[0] is :missing_clock_out(clock_in, 0, _) and clock_in == empty.clock_in
  expect flags[1..] == [
    :outside_employment(empty.clock_in),
    :longer_than_a_day(long.clock_in, 1441),
    :outside_employment(long.clock_in),
  ]
}

test "a shift that another month pays isn't flagged for the dates" {
  given = january([open_shift("2026-12-31 06:00")] + days_of_work([32]), dates: between(4, 4))
  expect pay(given, joiner_contract).flags is [:missing_clock_out(_, 480, _)]
}

test "a shift that only runs on past the last date isn't flagged" {
  slip = pay(january([shift("20 18:00", "21 06:00")], dates: between(none, 20)), joiner_contract)
  expect slip.gross == 58_900 and slip.flags == []
}

fn last_evening() -> Shift { shift("2026-12-31 18:00", "01 00:00") }

test "a shift in the month after the last date is paid, with no monthly allowance" {
  given = january([last_evening(), shift("01 01:00", "01 06:00")], dates: between(none, 0))
  slip = pay(given, joiner_contract)
  expect lines(slip) == ["5:00 rest_day 9000 [4.1]", "3:00 night 900 [4.2]", "1 meals 1500 [5.2]"]
  expect slip.earnings[2..].map(line_text)
    == ["0 housing 0 [5.1]", "1 meals 1500 [5.2]", "0 attendance 0 [5.3]"]
  expect slip.gross == 11_400 and slip.attendance.absent == []
  expect slip.flags == [:outside_employment(at("01 01:00"))]

  month = YearMonth { year: 2026, month: 12 }
  december = pay(Timesheet { ..given, month, complete_from: date(-40) }, joiner_contract)
  expect december.gross == 49_300 and december.flags == []
}

test "a shift with no clock-out is enough for a payslip, but one of another month isn't" {
  slip =
    pay(january([last_evening(), open_shift("01 01:00")], dates: between(none, 0)), joiner_contract)
  expect lines(slip) == ["8:00 rest_day 14400 [4.1]", "3:00 night 900 [4.2]", "1 meals 1500 [5.2]"]
  expect slip.gross == 16_800
  expect slip.flags is [:missing_clock_out(_, 480, _), :outside_employment(_)]

  earlier = each(last_evening(), shift("2026-12-31 18:00", "01 06:00"))
  given = january([earlier], dates: between(none, 0))
  expect pay(given, joiner_contract) fails BadEmployment.outside_month
}

test "a shift whose workday is in the month before the first date is paid there" {
  contract = "{joiner_contract}\n2.3: the workday begins at 12:00"
  given = january(days_of_work([32]), dates: between(32, none))
  slip = pay(given, contract)
  expect lines(slip) == ["8:00 ordinary 9600 [2.1]", "1 meals 1500 [5.2]"] and slip.gross == 11_100
  expect slip.flags == [:outside_employment(at("2027-02-01 06:00"))]

  february = pay(for_month(2, given), contract)
  expect february.gross == 40_000 and february.flags == []
}

test "a month outside the dates takes deductions as usual, and pays no time off" {
  contract = """
      {joiner_contract}
      6.1: deductions take at most 10% of gross pay
      6.2: may deduct advance
      """

  var given = january(days_of_work([4]), [5], [on_leave("annual", [6])], dates: between(none, 0))
  given.deductions = [Request { category: "advance", amount: 5000 }]
  slip = pay(given, contract)
  expect (slip.gross, slip.deducted, slip.net) == (11_100, 1110, 9990)
  expect slip.days_off == [] and used(slip) == ["annual 0 to 0"]
}

test "dates that are the wrong way round are refused as that, even outside the month" {
  employed = each(between(12, 11), between(33, 32), between(0, -1), between(32, 0))
  given = each(january([], dates: employed), joiner(employed))
  expect pay(given, joiner_contract) fails BadEmployment.last_before_first
}

test "dates that take in none of the month are refused, unless it has a shift" {
  employed = each(between(32, none), between(none, 0), between(32, 32), between(-400, 0))
  no_shift = january(days_of_work([0, 32]), [4], [on_leave("annual", [5])], dates: employed)
  given = each(january([], dates: employed), no_shift)
  expect pay(given, joiner_contract) fails BadEmployment.outside_month
  expect lines(pay(joiner(employed), joiner_contract))
    == ["72:00 ordinary 86400 [2.1]", "9 meals 13500 [5.2]"]
}

test "one workday of the month is enough, even a rest day" {
  joined = pay(january([], dates: between(31, none)), joiner_contract)
  expect joined.attendance.absent == [date(31)] and joined.gross == 40_000

  left = pay(january([], dates: between(none, 1)), joiner_contract)
  expect left.attendance.absent == [] and left.gross == 50_000
}

test "every other refusal comes before that of the dates" {
  (employed, day) = (each(between(12, 11), between(32, none)), shift("04 06:00", "04 14:00"))
  late = Timesheet { ..january([], dates: employed), complete_from: date(12) }
  expect pay(late, joiner_contract) fails StartsTooLate { needed_from: date(-5) }

  twice = january([day, day], dates: employed)
  expect pay(twice, joiner_contract) fails BadShift.overlap(day.clock_in, day.clock_in)

  sick = january([], [], [on_leave("sick", [4])], dates: employed)
  expect pay(sick, joiner_contract) fails BadLeave.unknown_kind("sick")

  huge = joiner_contract.replace("12.00", "90000000000000000")
  expect pay(january([day], dates: employed), huge) fails TooLarge {}
}

test "the dates change nothing about the work outside them, but to flag it" (seed: u64) {
  var rng = random.new(seed)
  drawn = cases.draw_with_dates(edit rng)
  (contract, given) = (drawn.rules.contract_text(), drawn.timesheet(edit rng))
  dated = pay(given, contract)
  plain = pay(Timesheet { ..given, employment: Employment {} }, contract)
  expect dated.stretches == plain.stretches and dated.first_week == plain.first_week
  expect dated.flags.filter(flag => flag is not :outside_employment(_)) == plain.flags
  expect dated.attendance.present == plain.attendance.present
}
