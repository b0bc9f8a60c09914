// Pays nights, and weeks that span two months, under a contract whose workday begins at noon.

import /core/helpers { at, for_month, hours, january, lines, noon_contract, open_shift, pay, shift }
import /core/payslips { Payslip, Timesheet }
import /core/shifts { Shift }

// Returns the night after a day in January, which has a break at midnight.
fn night(day: Int) -> List<Shift> {
  evening = at("{day.zero_pad(2)} 18:00")
  next = evening.date.plus_days(1) else panic("that's a date")
  [shift("{evening}", "{next} 00:00"), shift("{next} 01:00", "{next} 06:00")]
}

fn first_week(slip: Payslip) -> Text? {
  week = try slip.first_week
  "{hours(week.ordinary_minutes)} from {week.first_date} by {week.clause.reference}"
}

test "a break at midnight doesn't split a night, even at the month's end" {
  first = pay(january(night(31)), noon_contract)
  expect lines(first)
    == ["8:00 ordinary 9600 [2.1]", "3:00 daily_overtime 4500 [3.1]", "1 meals 1500 [5.1]"]
  expect first.gross == 15_600

  second = pay(for_month(2, january(night(31))), noon_contract)
  expect second.gross == 0 and second.attendance.absent.first()?.day == 1
  expect first_week(second) == "8:00 from 2027-01-30 by 3.2"
}

test "without its clause, the workday begins at midnight" {
  (usual, changed) = each(("2.3: ", "# "), ("12:00", "00:00"))
  contract = noon_contract.replace(usual, changed)
  expect pay(january(night(31)), contract).gross == 8700
  expect pay(for_month(2, january(night(31))), contract).gross == 7500
}

test "a skipped night is an absence" {
  var worked = List<Shift>()
  for day in 1..=31 {
    if day % 7 != 1 and day != 12 { worked.append(night(day)) }
  }

  slip = pay(january(worked), noon_contract)
  expect slip.attendance.absent == [at("12 00:00").date] and slip.attendance.present.size == 25
  expect lines(slip) == [
    "189:00 ordinary 226800 [2.1]",
    "63:00 daily_overtime 94500 [3.1]",
    "3:00 weekly_overtime 4500 [3.2]",
    "20:00 rest_day 36000 [4]",
    "25 meals 37500 [5.1]",
  ]

  expect slip.gross == 399_300
}

test "the rest day goes by the clock, whenever the workday begins" {
  slip = pay(january(night(7)), noon_contract)
  expect lines(slip) == ["6:00 ordinary 7200 [2.1]", "5:00 rest_day 9000 [4]", "1 meals 1500 [5.1]"]
    and slip.gross == 17_700
}

test "an estimate makes up its own workday" {
  slip = pay(january([shift("04 00:05", "04 08:05"), open_shift("04 23:55")]), noon_contract)
  expect slip.attendance.present == [at("03 00:00").date, at("04 00:00").date]
  expect slip.flags is [:missing_clock_out(clock_in, 480, _)] and clock_in == at("04 23:55")
  expect lines(slip) == ["16:00 ordinary 19200 [2.1]", "2 meals 3000 [5.1]"]
    and slip.gross == 22_200
}

test "a clock-in just as the workday begins is in the new one" {
  slip = pay(january([shift("05 11:59", "05 12:00"), shift("05 12:00", "05 20:00")]), noon_contract)
  expect slip.attendance.present == [at("04 00:00").date, at("05 00:00").date]
  expect lines(slip) == ["8:01 ordinary 9620 [2.1]", "2 meals 3000 [5.1]"] and slip.gross == 12_620
}

test "earlier work prevents an absence only by running past the workday's beginning" {
  fifth = at("05 00:00").date
  until_noon = each(shift("05 04:00", "05 12:00"), open_shift("05 04:00"))
  expect pay(january([until_noon]), noon_contract).attendance.absent.has(fifth)

  past_noon = each(shift("05 04:00", "05 12:01"), open_shift("05 04:01"))
  expect not pay(january([past_noon]), noon_contract).attendance.absent.has(fifth)
}

test "a long shift from last month is flagged only if it runs into the 1st's workday" {
  expect pay(january([shift("2026-12-24 06:00", "01 12:00")]), noon_contract).flags == []
  expect pay(january([shift("2026-12-24 06:00", "01 12:01")]), noon_contract).flags
    is [:longer_than_a_day(_, _)]
}

test "a shift before the calendar's first workday is still paid" {
  early = shift("0000-01-01 01:00", "0000-01-01 06:00")
  first = early.clock_in.date
  sheet = Timesheet { month: first.year_month(), complete_from: first, shifts: [early] }
  expect lines(pay(sheet, noon_contract)) == ["5:00 ordinary 6000 [2.1]", "1 meals 1500 [5.1]"]

  // That date is a Saturday, so this contract's week begins before the calendar too.
  from_monday = noon_contract.replace("saturday", "monday")
  expect first_week(pay(sheet, from_monday)) == "0:00 from 0000-01-01 by 3.2"
}

fn six_days_into_february() -> List<Shift> {
  dates = ["01-30", "01-31", "02-01", "02-02", "02-03", "02-04"]
  dates.map(date => shift("2027-{date} 13:00", "2027-{date} 22:00"))
}

test "a payslip shows the hours that its first week had in the month before" {
  slip = pay(for_month(2, january(six_days_into_february())), noon_contract)
  expect first_week(slip) == "16:00 from 2027-01-30 by 3.2"
  expect lines(slip) == [
    "29:00 ordinary 34800 [2.1]",
    "4:00 daily_overtime 6000 [3.1]",
    "3:00 weekly_overtime 4500 [3.2]",
    "4 meals 6000 [5.1]",
  ]
  expect slip.gross == 51_300
}

test "the first week is shown even if its hours are estimated, or there are none" {
  estimated = pay(for_month(2, january([open_shift("31 13:00")])), noon_contract)
  expect first_week(estimated) == "8:00 from 2027-01-30 by 3.2"

  empty = pay(january(six_days_into_february()), noon_contract)
  expect first_week(empty) == "0:00 from 2026-12-26 by 3.2"
}

test "the first week isn't shown if it begins on the 1st, or there's no weekly overtime" {
  worked = six_days_into_february()
  expect pay(for_month(5, january(worked)), noon_contract).first_week is none
  expect pay(for_month(2, january(worked)), noon_contract.replace("3.2: ", "# ")).first_week is none
}
