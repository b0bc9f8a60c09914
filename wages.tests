import ./core/deductions { Request }
import ./core/helpers { at, daily_shifts, january, open_shift, pay, shift, usual_contract }
import ./core/shifts { Shift }
import ./core/terms { Money }

// Returns each line's clause and amount.
fn amounts(slip: Payslip) -> List<(Text, Int)> {
  slip.earnings.map(line => (line.clause.reference, Int(line.amount)))
}

test "each line has its clause, and they add up to the gross" {
  worked = daily_shifts([2, 3, 4, 5, 6], "06:00", "15:00")
    + [shift("07 20:00", "07 23:00"), shift("08 06:00", "08 10:00")]
  slip = pay(january(worked))

  // That's 40 hours at 12.00, 5 and 3 at 15.00, 4 at 18.00, and 3.00 for one hour of night.
  expect amounts(slip) == [("2", 48_000), ("4.1", 7500), ("4.2", 4500), ("5.1", 7200), ("5.2", 300)]
  expect slip.gross == 67_500
  expect slip.flags == [] and slip.other_months == []
}

expect pay(january([])).earnings == []

test "a line is rounded once, with a half going to the worker" {
  contract = compile(usual_contract.replace("12.00", "0.10"))
  expect contract.payslip(january(daily_shifts([4, 5], "06:00", "06:01"))).gross == 0
  expect contract.payslip(january(daily_shifts([4, 5, 6], "06:00", "06:01"))).gross == 1
}

test "last month's days count toward the first week, and aren't paid again" {
  december = [26, 27, 28, 29, 30].map(day => shift("2026-12-{day} 06:00", "2026-12-{day} 14:00"))
  contract = compile(usual_contract.replace("day friday", "day thursday"))
  slip = contract.payslip(january(december + [shift("01 06:00", "01 14:00")]))
  expect amounts(slip) == [("4.2", 12_000)]
  expect slip.other_months == december.map(worked => worked.clock_in)
}

test "a shift across the end of a month is paid whole in the month it began" {
  slip =
    pay(january([shift("2026-12-31 20:00", "01 04:00"), shift("31 20:00", "2027-02-01 04:00")]))
  expect slip.stretches[0].start == at("31 20:00")
  expect amounts(slip) == [("2", 9600), ("5.2", 1800)]
}

test "a timesheet that misses part of the first week is refused" {
  sheet = Timesheet { ..january([]), complete_from: at("2026-12-27 00:00").date }
  saturday = at("2026-12-26 00:00").date
  expect pay(sheet) fails StartsTooLate { needed_from: saturday }

  without_weeks = compile(usual_contract.replace("4.2: ", "# "))
  expect "{without_weeks.needed_from(sheet.month)}" == "2026-12-31"
}

expect "{compile(usual_contract).needed_from(YearMonth { year: 0, month: 1 })}" == "0000-01-01"

test "a missing clock-out is flagged, and paid by the contract's estimate" {
  slip = pay(january([open_shift("04 06:00")]))
  expect slip.flags is [:missing_clock_out(clock_in, 480, clause)]
    and clock_in == at("04 06:00")
    and clause.reference == "3"
  expect slip.gross == 9600
}

test "a missing clock-out is flagged even if nothing is added for it" {
  slip = pay(january([shift("04 06:00", "04 14:00"), open_shift("04 15:00")]))
  expect slip.flags is [:missing_clock_out(_, 0, _)]
}

test "a shift of more than a day is paid and flagged" {
  expect pay(january([shift("04 06:00", "05 06:00")])).flags == []
  slip = pay(january([shift("04 06:00", "05 06:01")]))
  expect slip.flags == [:longer_than_a_day(at("04 06:00"), 1441)]
  expect slip.stretches.sum(stretch => stretch.minutes) == 1441
}

test "last month's shift is flagged if it's clocked as running into this one" {
  slip = pay(january([shift("2026-12-24 06:00", "14 06:00")]))
  expect slip.stretches == [] and slip.attendance.absent.first() == at("16 00:00").date
  expect slip.flags == [:longer_than_a_day(at("2026-12-24 06:00"), 21 * 1440)]
}

test "pay that's too large is refused, and doesn't wrap" {
  // In turn, these overflow a line's amount, its percentage and the sum of the lines.
  (usual, huge) = each(
    ("12.00", "90000000000000000"),
    ("a day pays 125%", "a day pays 90000000000000000%"),
    ("12.00", "11000000000000000"),
  )

  contract = compile(usual_contract.replace(usual, huge))
  expect contract.payslip(january([shift("04 06:00", "04 15:00")])) fails TooLarge {}
}

const with_allowances = """
    {usual_contract}
    6.1: allowance housing is 400.00 a month
    6.2: allowance meals is 15.00 a day present
    6.3: allowance attendance is 100.00 a month without absence
    """

// Returns eight hours on each of the month's 26 working days, apart from the 4th.
fn all_but_the_fourth() -> List<Shift> {
  var days = List<Int>()
  for day in 1..=31 {
    if day % 7 != 1 and day != 4 { days.push(day) }
  }

  daily_shifts(days, "06:00", "14:00")
}

test "an absence loses that day's meals and the attendance allowance, but not housing" {
  slip = pay(january(all_but_the_fourth()), with_allowances)
  expect slip.attendance.absent == [at("04 00:00").date]
  expect amounts(slip).last_items(3) == [("6.1", 40_000), ("6.2", 37_500), ("6.3", 0)]
}

test "an excused day is neither present nor absent" {
  sheet = Timesheet { ..january(all_but_the_fourth()), excused: [at("04 00:00").date] }
  expect amounts(pay(sheet, with_allowances)).last_items(2) == [("6.2", 37_500), ("6.3", 10_000)]
}

test "a day with a missing clock-out is paid like a full day, and isn't an absence" {
  missing = pay(january(all_but_the_fourth() + [open_shift("04 06:00")]), with_allowances)
  clocked = pay(january(all_but_the_fourth() + [shift("04 06:00", "04 14:00")]), with_allowances)
  expect missing.attendance.absent == []
  expect missing.earnings == clocked.earnings
  expect amounts(missing).last_items(2) == [("6.2", 39_000), ("6.3", 10_000)]
}

test "two shifts on one day earn one day's allowance" {
  slip =
    pay(january([shift("04 06:00", "04 10:00"), shift("04 15:00", "04 19:00")]), with_allowances)
  expect amounts(slip).has(("6.2", 1500))
}

test "nobody is absent on a day on which they worked" {
  fourth = at("04 00:00").date
  expect pay(january([shift("03 16:00", "04 00:00")])).attendance.absent.has(fourth)
  expect not pay(january([shift("03 16:00", "04 00:01")])).attendance.absent.has(fourth)
}

test "a night's missing clock-out doesn't make an absence of the day that it ran into" {
  // This worker starts at about midnight, so the 4th has two clock-ins and the 5th has none.
  around = [shift("04 00:05", "04 08:05"), shift("06 00:05", "06 08:05")]
  night = each(shift("04 23:55", "05 07:55"), open_shift("04 23:55"))
  expect not pay(january(around + [night])).attendance.absent.has(at("05 00:00").date)
}

test "a missing clock-out doesn't excuse a day that its shift couldn't have reached" {
  fifth = at("05 00:00").date
  expect pay(january([open_shift("04 16:00")])).attendance.absent.has(fifth)

  cut_short = [open_shift("04 20:00"), shift("04 21:00", "04 22:00")]
  expect pay(january(cut_short)).attendance.absent.has(fifth)
}

// Returns January's payslip from just the shifts that the contract asks for.
fn pay_as_asked(contract: Contract, worked: [Shift]) -> Payslip {
  since = contract.needed_from(january([]).month)
  asked = worked.filter(one => one.clock_in.date >= since)
  contract.payslip(Timesheet { ..january(asked), complete_from: since })
}

test "the night before the 1st is asked for, even if its week isn't" {
  (usual, changed) = each(("4.2: ", "# "), ("from saturday", "from friday"))
  contract = compile(usual_contract.replace("day friday", "day sunday").replace(usual, changed))
  night = shift("2026-12-31 20:00", "01 04:00")
  first = at("01 00:00").date
  expect not pay_as_asked(contract, [night]).attendance.absent.has(first)

  unfinished = pay_as_asked(contract, [open_shift("2026-12-31 20:00")])
  expect not unfinished.attendance.absent.has(first)
  expect unfinished.flags is [:missing_clock_out(_, 480, _)]

  // December has paid for the hour from 03:00 already.
  early = shift("01 03:00", "01 11:00")
  expect pay_as_asked(contract, [night, early]) fails BadShift.overlap(
    night.clock_in, early.clock_in,
  )
}

test "an allowance that's too large is refused" {
  contract = compile("{usual_contract}\n6: allowance meals is 90000000000000000 a day present")
  expect contract.payslip(january(daily_shifts([4, 5], "06:00", "07:00"))) fails TooLarge {}
}

const limits = """
    7.1: deductions take at most 10% of gross pay
    7.2: may deduct advance, damage
    7.3: never deduct recruitment, visa
    """

// The gross pay is 96.00, unless the contract changes it.
fn deduct(requests: [(Str, Money)], contract: Str = usual_contract) -> Payslip {
  asked = requests.map(((category, amount)) => Request { category, amount })
  sheet = Timesheet { ..january([shift("04 06:00", "04 14:00")]), deductions: asked }
  pay(sheet, "{contract}\n{limits}")
}

fn rulings(slip: Payslip) -> List<Text> {
  slip.deductions.map(line => "{line.taken} {line.ruling.name} {line.clause?.reference else "-"}")
}

test "deductions are taken in order until they reach the cap" {
  slip = deduct([("advance", 600), ("damage", 500), ("advance", 1)])
  expect rulings(slip) == ["600 allowed 7.2", "360 capped 7.2", "0 capped 7.2"]
  expect slip.cap is some(cap) and cap.amount == 960 and cap.clause.reference == "7.1"
  expect (slip.deducted, slip.net) == (960, 8640)
}

test "a refused deduction is shown, and uses none of the cap" {
  slip = deduct([("visa", 500), ("Visa", 500), ("", 500), ("advance", 960)])
  expect rulings(slip)
    == ["0 forbidden 7.3", "0 not_in_contract -", "0 not_in_contract -", "960 allowed 7.2"]
}

test "the cap is rounded down" {
  slip = deduct([("advance", Int.max_value())], usual_contract.replace("12.00", "12.01"))
  expect (slip.gross, slip.deducted) == (9608, 960)
}

test "a contract that says nothing of deductions allows none" {
  sheet = Timesheet {
    ..january([open_shift("04 06:00")]),
    deductions: [Request { category: "advance", amount: 1 }],
  }

  slip = pay(sheet)
  expect slip.cap is none and slip.net == slip.gross
}
