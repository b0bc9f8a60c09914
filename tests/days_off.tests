// Pays public holidays and leave. The dates are in January 2027, unless they say otherwise.

import time { Date, YearMonth }
import /core/helpers { at, january, leave_contract_text, open_shift, shift }
import /core/leave { BadLeave, Leave }
import /core/payslips { Payslip, Timesheet }
import /core/shifts { Shift }
import /wages

const february = YearMonth { year: 2027, month: 2 }

// Day 32 is 1 February.
fn date(day: Int) -> Date {
  at("01 00:00").date.plus_days(day - 1) else panic("that's a date")
}

fn days_of_work(days: [Int]) -> List<Shift> {
  days.map(day => shift("{date(day)} 06:00", "{date(day)} 14:00"))
}

fn on_leave(kind: Str, days: [Int], used_before: Size = 0) -> Leave {
  Leave { kind, dates: days.map(date), used_before }
}

fn sheet(worked: [Shift], holidays: [Int] = [], listed: [Leave] = []) -> Timesheet {
  Timesheet { ..january(worked), holidays: holidays.map(date), leave: listed }
}

fn pay(given: Timesheet, contract: Str = leave_contract_text) -> Payslip {
  wages.compile(contract).payslip(given)
}

fn hours(minutes: Int) -> Text { "{minutes / 60}:{(minutes % 60).zero_pad(2)}" }

// Returns each line's working, amount and clause, apart from allowances that weren't earned.
fn lines(slip: Payslip) -> List<Text> {
  slip.earnings.filter_map(line => {
    paid_for = match line.basis {
      :base(category, paid) => "{hours(paid.minutes)} {category.name}"
      :night_premium(paid) => "{hours(paid.minutes)} night"
      :allowance(_, _, 0, _) => return none
      :allowance(name, _, times, _) => "{times} {name}"
    }

    "{paid_for} {line.amount} [{line.clause.reference}]"
  })
}

test "a holiday's work is paid once at its rate, even if it's listed twice" {
  slip = pay(sheet([shift("04 06:00", "04 16:00")], [4, 4]))
  expect lines(slip) == ["10:00 holiday 24000 [7.2]", "1 meals 1500 [5.1]"] and slip.gross == 25_500
}

test "a holiday's missing clock-out is flagged, and its estimate is holiday work" {
  slip = pay(sheet([open_shift("04 06:00")], [4, 4]))
  expect slip.flags is [:missing_clock_out(_, 480, _)]
  expect lines(slip) == ["8:00 holiday 19200 [7.2]", "1 meals 1500 [5.1]"] and slip.gross == 20_700
}

test "on a rest day the better rate wins, and the holiday wins a tie" {
  (percent, line, gross) = each(
    ("200%", "5:00 holiday 12000 [7.2]", 13_500),
    ("150%", "5:00 holiday 9000 [7.2]", 10_500),
    ("125%", "5:00 rest_day 9000 [4.1]", 10_500),
  )

  slip =
    pay(sheet([shift("08 06:00", "08 11:00")], [8]), leave_contract_text.replace("200%", percent))
  expect lines(slip) == [line, "1 meals 1500 [5.1]"] and slip.gross == gross
}

test "a holiday goes by the clock, so next month's prices the last night" {
  contract = "{leave_contract_text}\n2.3: the workday begins at 12:00"
  given = sheet([shift("31 18:00", "2027-02-01 06:00")], [32])
  first = pay(given, contract)
  expect first.gross == 24_900
    and lines(first) == [
      "6:00 ordinary 7200 [2.1]",
      "6:00 holiday 14400 [7.2]",
      "6:00 night 1800 [4.2]",
      "1 meals 1500 [5.1]",
    ]

  second = pay(Timesheet { ..given, month: february }, contract)
  expect second.first_week?.ordinary_minutes == 360
}

test "last month's holiday work doesn't count toward the first week" {
  slip = pay(Timesheet { ..sheet(days_of_work([30, 31, 32, 33, 34, 35]), [30]), month: february })
  expect slip.first_week?.ordinary_minutes == 480
  expect lines(slip) == ["32:00 ordinary 38400 [2.1]", "4 meals 6000 [5.1]"]
    and slip.gross == 44_400
}

test "leave that would need a guess is refused, with its kind or date" {
  (sick, annual) = (on_leave("sick", [9, 8, 4]), on_leave("annual", [4, 8]))
  expect pay(sheet([], [], [on_leave("Sick", [4])])) fails BadLeave.unknown_kind("Sick")
  expect pay(sheet([], [], [on_leave("study", [])])) fails BadLeave.unknown_kind("study")
  expect pay(sheet([], [], [sick, on_leave("sick", [5])])) fails BadLeave.repeated_kind("sick")
  expect pay(sheet([], [], [sick, annual])) fails BadLeave.two_kinds(date(4))

  // It's refused even on a rest day that's a holiday, where neither would be used.
  expect pay(sheet([], [8], [sick, on_leave("annual", [8])])) fails BadLeave.two_kinds(date(8))
}

test "leave outside the month is ignored, even under two kinds" {
  slip = pay(sheet([], [], [on_leave("sick", [0, 32]), on_leave("annual", [0, 32])]))
  expect slip.gross == 0 and slip.attendance == pay(sheet([])).attendance
}

test "a holiday or leave is never an absence, even if it's unpaid" {
  contract =
    leave_contract_text.replace("7.2: ", "# ").replace("annual pays 100%", "annual pays 0%")
  slip = pay(sheet([], [2, 3], [on_leave("annual", [3, 4])]), contract)
  expect slip.attendance.absent.first() == date(5) and slip.attendance.present == []
  expect slip.gross == 0
}
