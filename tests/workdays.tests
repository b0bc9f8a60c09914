// Pays nights, and weeks that span two months, under a contract whose workday begins at noon.

import time { YearMonth }
import /core/helpers { at, january, noon_contract_text, open_shift, shift }
import /core/payslips { Payslip, Timesheet }
import /core/shifts { Shift }
import /wages

// The month is one of 2027's.
fn pay(worked: [Shift], month: time.Month = 1, contract: Str = noon_contract_text) -> Payslip {
  sheet = Timesheet { ..january(worked), month: YearMonth { year: 2027, month } }
  wages.compile(contract).payslip(sheet)
}

// Returns the night after a day in January, which has a break at midnight.
fn night(day: Int) -> List<Shift> {
  evening = at("{day.zero_pad(2)} 18:00")
  next = evening.date.plus_days(1) else panic("that's a date")
  [shift("{evening}", "{next} 00:00"), shift("{next} 01:00", "{next} 06:00")]
}

fn hours(minutes: Int) -> Text { "{minutes / 60}:{(minutes % 60).zero_pad(2)}" }

// Returns what each line pays for, unless it pays nothing.
fn paid_for(slip: Payslip) -> List<Text> {
  slip.earnings.filter(line => line.amount > 0).map(line => match line.basis {
    :base(category, paid) => "{hours(paid.minutes)} {category.name}"
    :night_premium(_) => "night"
    :time_off(_, _) => "time off"
    :allowance(name, _, times, _) => "{times} {name}"
  })
}

fn first_week(slip: Payslip) -> Text? {
  week = try slip.first_week
  "{hours(week.ordinary_minutes)} from {week.first_date} by {week.clause.reference}"
}

test "a break at midnight doesn't split a night, even at the month's end" {
  first = pay(night(31))
  expect paid_for(first) == ["8:00 ordinary", "3:00 daily_overtime", "1 meals"]
  expect first.gross == 15_600

  second = pay(night(31), month: 2)
  expect second.gross == 0 and second.attendance.absent.first()?.day == 1
  expect first_week(second) == "8:00 from 2027-01-30 by 3.2"
}

test "without its clause, the workday begins at midnight" {
  (usual, changed) = each(("2.3: ", "# "), ("12:00", "00:00"))
  contract = noon_contract_text.replace(usual, changed)
  expect pay(night(31), 1, contract).gross == 8700
  expect pay(night(31), 2, contract).gross == 7500
}

test "a skipped night is an absence" {
  var worked = List<Shift>()
  for day in 1..=31 {
    if day % 7 != 1 and day != 12 { worked.append(night(day)) }
  }

  slip = pay(worked)
  expect slip.attendance.absent == [at("12 00:00").date] and slip.attendance.present.size == 25
  expect paid_for(slip) == [
    "189:00 ordinary",
    "63:00 daily_overtime",
    "3:00 weekly_overtime",
    "20:00 rest_day",
    "25 meals",
  ]

  expect slip.gross == 399_300
}

test "the rest day goes by the clock, whenever the workday begins" {
  slip = pay(night(7))
  expect paid_for(slip) == ["6:00 ordinary", "5:00 rest_day", "1 meals"] and slip.gross == 17_700
}

test "an estimate makes up its own workday" {
  slip = pay([shift("04 00:05", "04 08:05"), open_shift("04 23:55")])
  expect slip.attendance.present == [at("03 00:00").date, at("04 00:00").date]
  expect slip.flags is [:missing_clock_out(clock_in, 480, _)] and clock_in == at("04 23:55")
  expect paid_for(slip) == ["16:00 ordinary", "2 meals"] and slip.gross == 22_200
}

test "a clock-in just as the workday begins is in the new one" {
  slip = pay([shift("05 11:59", "05 12:00"), shift("05 12:00", "05 20:00")])
  expect slip.attendance.present == [at("04 00:00").date, at("05 00:00").date]
  expect paid_for(slip) == ["8:01 ordinary", "2 meals"] and slip.gross == 12_620
}

test "earlier work prevents an absence only by running past the workday's beginning" {
  fifth = at("05 00:00").date
  until_noon = each(shift("05 04:00", "05 12:00"), open_shift("05 04:00"))
  expect pay([until_noon]).attendance.absent.has(fifth)

  past_noon = each(shift("05 04:00", "05 12:01"), open_shift("05 04:01"))
  expect not pay([past_noon]).attendance.absent.has(fifth)
}

test "a long shift from last month is flagged only if it runs into the 1st's workday" {
  expect pay([shift("2026-12-24 06:00", "01 12:00")]).flags == []
  expect pay([shift("2026-12-24 06:00", "01 12:01")]).flags is [:longer_than_a_day(_, _)]
}

test "a shift before the calendar's first workday is still paid" {
  early = shift("0000-01-01 01:00", "0000-01-01 06:00")
  first = early.clock_in.date
  sheet = Timesheet { month: first.year_month(), complete_from: first, shifts: [early] }
  expect paid_for(wages.compile(noon_contract_text).payslip(sheet)) == ["5:00 ordinary", "1 meals"]

  // That date is a Saturday, so this contract's week begins before the calendar too.
  from_monday = wages.compile(noon_contract_text.replace("saturday", "monday"))
  expect first_week(from_monday.payslip(sheet)) == "0:00 from 0000-01-01 by 3.2"
}

fn six_days_into_february() -> List<Shift> {
  dates = ["01-30", "01-31", "02-01", "02-02", "02-03", "02-04"]
  dates.map(date => shift("2027-{date} 13:00", "2027-{date} 22:00"))
}

test "a payslip shows the hours that its first week had in the month before" {
  slip = pay(six_days_into_february(), month: 2)
  expect first_week(slip) == "16:00 from 2027-01-30 by 3.2"
  expect paid_for(slip)
    == ["29:00 ordinary", "4:00 daily_overtime", "3:00 weekly_overtime", "4 meals"]
  expect slip.gross == 51_300
}

test "the first week is shown even if its hours are estimated, or there are none" {
  expect first_week(pay([open_shift("31 13:00")], month: 2)) == "8:00 from 2027-01-30 by 3.2"
  expect first_week(pay(six_days_into_february())) == "0:00 from 2026-12-26 by 3.2"
}

test "the first week isn't shown if it begins on the 1st, or there's no weekly overtime" {
  worked = six_days_into_february()
  expect pay(worked, month: 5).first_week is none
  expect pay(worked, 2, noon_contract_text.replace("3.2: ", "# ")).first_week is none
}
