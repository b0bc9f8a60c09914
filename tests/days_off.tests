// Pays public holidays and leave. The dates are in January 2027, unless they say otherwise.

import /core/deductions { Request }
import /core/helpers {
  at, between, date, days_of_work, days_off, for_month, january, joiner_contract, leave_contract,
  lines, on_leave, open_shift, pay, shift, used,
}
import /core/leave { BadLeave }
import /core/payslips { Payslip, Timesheet }

test "a holiday's work is paid once at its rate, even if it's listed twice" {
  slip = pay(january([shift("04 06:00", "04 16:00")], [4, 4]), leave_contract)
  expect lines(slip) == ["10:00 holiday 24000 [7.2]", "1 meals 1500 [5.1]"] and slip.gross == 25_500
  expect slip.days_off == []
}

test "a holiday's missing clock-out is flagged, and its estimate is holiday work" {
  slip = pay(january([open_shift("04 06:00")], [4, 4]), leave_contract)
  expect slip.flags is [:missing_clock_out(_, 480, _)] and slip.days_off == []
  expect lines(slip) == ["8:00 holiday 19200 [7.2]", "1 meals 1500 [5.1]"] and slip.gross == 20_700
}

test "on a rest day the better rate wins, and the holiday wins a tie" {
  (percent, line, gross) = each(
    ("200%", "5:00 holiday 12000 [7.2]", 13_500),
    ("150%", "5:00 holiday 9000 [7.2]", 10_500),
    ("125%", "5:00 rest_day 9000 [4.1]", 10_500),
  )

  slip = pay(january([shift("08 06:00", "08 11:00")], [8]), leave_contract.replace("200%", percent))
  expect lines(slip) == [line, "1 meals 1500 [5.1]"] and slip.gross == gross and slip.days_off == []
}

test "a holiday goes by the clock, so next month's prices the last night" {
  contract = "{leave_contract}\n2.3: the workday begins at 12:00"
  given = january([shift("31 18:00", "2027-02-01 06:00")], [32])
  first = pay(given, contract)
  expect first.gross == 24_900
    and lines(first) == [
      "6:00 ordinary 7200 [2.1]",
      "6:00 holiday 14400 [7.2]",
      "6:00 night 1800 [4.2]",
      "1 meals 1500 [5.1]",
    ]

  second = pay(for_month(2, given), contract)
  expect lines(second) == ["8:00 holiday off 9600 [7.1]"] and second.gross == 9600
  expect days_off(second) == ["1 holiday 8:00 100%"] and second.first_week?.ordinary_minutes == 360
}

test "last month's holiday work doesn't count toward the first week" {
  slip = pay(for_month(2, january(days_of_work([30, 31, 32, 33, 34, 35]), [30])), leave_contract)
  expect slip.first_week?.ordinary_minutes == 480
  expect lines(slip) == ["32:00 ordinary 38400 [2.1]", "4 meals 6000 [5.1]"]
    and slip.gross == 44_400
}

test "leave that would need a guess is refused, with its kind or date" {
  sick = on_leave("sick", [9, 8, 4])
  misspelled = january([], [], [on_leave("Sick", [4])])
  expect pay(misspelled, leave_contract) fails BadLeave.unknown_kind("Sick")

  undated = january([], [], [on_leave("study", [])])
  expect pay(undated, leave_contract) fails BadLeave.unknown_kind("study")

  repeated = january([], [], [sick, on_leave("sick", [5])])
  expect pay(repeated, leave_contract) fails BadLeave.repeated_kind("sick")

  clashing = january([], [], [sick, on_leave("annual", [4, 8])])
  expect pay(clashing, leave_contract) fails BadLeave.two_kinds(date(4))

  // It's refused even on a rest day that's a holiday, where neither would be used.
  unused = january([], [8], [sick, on_leave("annual", [8])])
  expect pay(unused, leave_contract) fails BadLeave.two_kinds(date(8))
}

test "leave outside the month is ignored, even under two kinds" {
  slip =
    pay(january([], [], [on_leave("sick", [0, 32]), on_leave("annual", [0, 32])]), leave_contract)
  expect slip.gross == 0 and slip.attendance == pay(january([]), leave_contract).attendance
  expect used(slip) == ["sick 0 to 0", "annual 0 to 0"]
}

test "a holiday or leave is never an absence, even if it's unpaid" {
  contract = leave_contract.replace("7.2: ", "# ").replace("annual pays 100%", "annual pays 0%")
  slip = pay(january([], [2, 3], [on_leave("annual", [3, 4])]), contract)
  expect slip.attendance.absent.first() == date(5) and slip.attendance.present == []
  expect slip.gross == 0
}

// The dates are out of order, and the 15th is a rest day.
fn sick_week(used_before: Size) -> Payslip {
  sick = on_leave("sick", [16, 15, 14, 13, 12, 11, 10, 9], used_before)
  pay(january([shift("09 06:00", "09 09:00")], [11], [sick]), leave_contract)
}

test "leave is used in date order, a whole day at a time, but not on a holiday or a rest day" {
  slip = sick_week(13)
  expect days_off(slip) == [
    "9 sick 5:00 100%",
    "10 sick 8:00 100%",
    "11 holiday 8:00 100%",
    "12 sick 8:00 50%",
    "13 sick 8:00 50%",
    "14 sick 8:00 50%",
    "16 sick 8:00 50%",
  ]

  expect used(slip) == ["sick 13 to 19"] and slip.day_off?.clause.reference == "7.1"
  expect slip.attendance.present == [date(9)]
  expect not slip.attendance.absent.any(absent => 9 <= absent.day <= 16)
}

test "a day of leave is used just if its work left a minute of it" {
  worked = [shift("04 06:00", "04 14:00"), shift("05 06:00", "05 13:59"), open_shift("06 06:00")]
  slip = pay(january(worked, [], [on_leave("annual", [4, 5, 6])]), leave_contract)
  expect days_off(slip) == ["5 annual 0:01 100%"] and used(slip) == ["annual 0 to 1"]
}

test "being excused too changes nothing" {
  given = january([], [4], [on_leave("annual", [5])])
  expect pay(Timesheet { ..given, excused: [date(4), date(5)] }, leave_contract)
    == pay(given, leave_contract)
}

test "the count of days used can't overflow" {
  slip = sick_week(1 << 56)
  expect slip.leave_used is [sick] and sick.after == (1 << 56) + 6
  expect days_off(slip).first() == "9 sick 5:00 0%"
}

test "holidays and leave are part of the gross pay, and so of the cap" {
  worked = days_of_work([2, 3, 5, 6, 7, 9, 10, 11, 12, 13, 14, 30, 31])
  given = january(worked, [4, 19], [on_leave("annual", List.filled_by(13, day => 16 + day))])
  slip = pay(
    Timesheet { ..given, deductions: [Request { category: "advance", amount: 50_000 }] },
    leave_contract,
  )
  expect lines(slip) == [
    "101:00 ordinary 121200 [2.1]",
    "3:00 weekly_overtime 4500 [3.2]",
    "16:00 holiday off 19200 [7.1]",
    "88:00 annual off 105600 [7.3]",
    "13 meals 19500 [5.1]",
    "1 attendance 10000 [5.2]",
  ]

  expect (slip.gross, slip.deducted) == (280_000, 28_000) and used(slip) == ["annual 0 to 11"]
}

test "a holiday pays what its work left of a day" {
  slip = pay(january([shift("04 06:00", "04 09:00")], [4, 4]), leave_contract)
  expect lines(slip)
    == ["3:00 holiday 7200 [7.2]", "5:00 holiday off 6000 [7.1]", "1 meals 1500 [5.1]"]
  expect slip.gross == 14_700
}

test "each step that's used has a line, even at 0%" {
  (used_before, first, second, gross) = each(
    (13, "13:00 sick off 15600 [7.4]", "32:00 sick off 19200 [7.4]", 49_500),
    (43, "13:00 sick off 7800 [7.4]", "32:00 sick off 0 [7.4]", 22_500),
  )

  slip = sick_week(used_before)
  expect lines(slip) == [
    "3:00 ordinary 3600 [2.1]",
    "8:00 holiday off 9600 [7.1]",
    first,
    second,
    "1 meals 1500 [5.1]",
  ]

  expect slip.gross == gross and used(slip) == ["sick {used_before} to {used_before + 6}"]
  expect not slip.attendance.absent.any(absent => 9 <= absent.day <= 16)
}

test "lines of time off are in the contract's order, and each is rounded once" {
  contract = leave_contract.replace("12.00", "0.10").replace("as 8:00", "as 0:02")
  slip = pay(january([], [11], [on_leave("sick", [2, 3]), on_leave("annual", [4, 5, 6])]), contract)
  expect lines(slip)
    == ["0:02 holiday off 0 [7.1]", "0:06 annual off 1 [7.3]", "0:04 sick off 1 [7.4]"]
}

test "time off counts toward no overtime, and last month's leave uses none of this month's" {
  given = january(days_of_work([30, 31, 33, 34, 35]), [], [on_leave("annual", [31, 32], 3)])
  slip = pay(for_month(2, given), leave_contract)
  expect lines(slip)
    == ["24:00 ordinary 28800 [2.1]", "8:00 annual off 9600 [7.3]", "3 meals 4500 [5.1]"]
  expect slip.gross == 42_900 and used(slip) == ["annual 3 to 4"]
  expect slip.first_week?.ordinary_minutes == 960
}

test "a date that's listed twice is one day of leave" {
  slip = pay(january([], [], [on_leave("sick", [4, 4])]), leave_contract)
  expect slip.gross == 9600 and used(slip) == ["sick 0 to 1"]
}

test "without a rate for holidays, one is just an excused date" {
  given = january(days_of_work([4]), [4, 5, 6], [on_leave("annual", [6])])
  slip = pay(given, leave_contract.replace("7.2: ", "# "))
  expect lines(slip)
    == ["8:00 ordinary 9600 [2.1]", "8:00 annual off 9600 [7.3]", "1 meals 1500 [5.1]"]
  expect slip.gross == 20_700 and not slip.attendance.absent.has(date(5))
}

test "a clock-in just before midnight takes the day off from a holiday" {
  on_time = january([shift("05 00:00", "05 08:00")], [4], dates: between(4, 5))
  kept = pay(on_time, joiner_contract)
  expect days_off(kept) == ["4 holiday 8:00 100%"] and kept.gross == 71_900
  expect kept.attendance.absent == [] and kept.flags == []

  lost = pay(Timesheet { ..on_time, shifts: [shift("04 23:55", "05 08:00")] }, joiner_contract)
  expect lines(lost)[..3]
    == ["7:55 ordinary 9500 [2.1]", "0:05 daily_overtime 125 [3.1]", "0:05 holiday 200 [7.2]"]
  expect lost.days_off == [] and lost.gross == 62_550
  expect lost.attendance.absent == [] and lost.flags == []
}

test "a clock-in just before a holiday's workday has it paid as both work and a day off" {
  contract = "{joiner_contract}\n2.3: the workday begins at 06:00"
  once = pay(january([shift("04 06:00", "04 14:00")], [4], dates: between(4, 4)), contract)
  expect lines(once)[0] == "8:00 holiday 19200 [7.2]"
  expect once.days_off == [] and once.gross == 70_700 and once.flags == []

  twice = pay(january([shift("04 05:59", "04 14:00")], [4], dates: between(4, 4)), contract)
  expect lines(twice)[0] == "8:01 holiday 19240 [7.2]"
  expect days_off(twice) == ["4 holiday 8:00 100%"] and twice.gross == 80_340
  expect twice.flags == [:outside_employment(at("04 05:59"))]
}

test "holiday work doesn't count toward the weekly limit, even if that lowers the pay" {
  (contract, worked) = (joiner_contract.replace("200%", "100%"), days_of_work([2, 3, 4, 5, 6, 7]))
  plain = pay(january(worked), contract)
  expect lines(plain)[..2] == ["45:00 ordinary 54000 [2.1]", "3:00 weekly_overtime 4500 [3.2]"]
  expect plain.gross == 107_500

  with_holiday = pay(january(worked, [4]), contract)
  expect lines(with_holiday)[..2] == ["40:00 ordinary 48000 [2.1]", "8:00 holiday 9600 [7.2]"]
  expect with_holiday.gross == 106_600
}

test "leave is paid and used on the dates that one long shift runs through" {
  long = shift("04 06:00", "07 14:00")
  slip = pay(january([long], [], [on_leave("annual", [5, 6])]), joiner_contract)
  expect lines(slip) == [
    "8:00 ordinary 9600 [2.1]",
    "72:00 daily_overtime 108000 [3.1]",
    "18:00 night 5400 [4.2]",
    "16:00 annual off 19200 [7.3]",
    "1 housing 40000 [5.1]",
    "1 meals 1500 [5.2]",
  ]

  expect slip.gross == 183_700 and used(slip) == ["annual 0 to 2"]
  expect slip.flags == [:longer_than_a_day(long.clock_in, 80 * 60)]
}

test "a whole month of unpaid leave keeps the attendance allowance" {
  unpaid = on_leave("unpaid", List.filled_by(31, day => 1 + day))
  slip = pay(january([], [], [unpaid]), "{joiner_contract}\n7.5: leave unpaid pays 0%")
  expect lines(slip)
    == ["208:00 unpaid off 0 [7.5]", "1 housing 40000 [5.1]", "1 attendance 10000 [5.3]"]
  expect slip.earnings[0].basis is :time_off(_, paid) and paid.percent == 0
  expect slip.gross == 50_000 and slip.attendance.absent == [] and used(slip) == ["unpaid 0 to 26"]
}
