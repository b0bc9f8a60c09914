import ./helpers { joiner_contract, leave_contract, noon_contract }

const least = """
    1: wages are in AED with 2 decimals
    2: pay 12.5 an hour
    3: a missing clock-out makes the day up to 8:00
    """

fn with_clause(rule: Str) -> Terms { compile("{least}\n4: {rule}") }

test "a contract needs only a currency, hourly pay and a rule for missing clock-outs" {
  compiled = compile(least)
  expect compiled.currency == Currency { code: "AED", decimals: 2 }
  expect compiled.hourly.amount == 1250
  expect compiled.hourly.clause == Clause { reference: "2", text: "pay 12.5 an hour" }
  expect compiled.estimate.day_minutes == 480
  expect compiled.daily is none and compiled.weekly is none
  expect compiled.rest is none and compiled.night is none
}

test "each rule about time is compiled with its clause" {
  compiled = compile("""
      {least}
      # Comments and blank lines are skipped.

      Art. 4(a): overtime after 7:30 a day pays 112.5%
      4b: overtime after 48:00 a week from saturday pays 125%
      5: rest day friday, saturday pays 150%
      6: night from 22:00 to 04:00 adds 25%
      """)

  expect compiled.daily is some(daily)
    and daily.after_minutes == 450
    and daily.rate.percent == 112.5
    and daily.rate.clause.reference == "Art. 4(a)"
  expect compiled.weekly is some(weekly)
    and weekly.after_minutes == 2880
    and weekly.first_day == :saturday
    and weekly.rate.percent == 125
  expect compiled.rest is some(rest)
    and rest.weekdays == [:friday, :saturday]
    and rest.rate.percent == 150
  expect compiled.night is some(night)
    and night.from == 1320
    and night.until == 240
    and night.rate.percent == 25
}

expect with_clause("night from 20:00 to 24:00 adds 5%").night?.until == 0
expect compile("\u{feff}" + least.replace("\n", "\r\n")) == compile(least)
expect compile(least.replace("2: ", "مادة #2: ")).hourly.clause.reference == "مادة #2"
expect compile(least.replace("AED with 2", "KWD with 3")).hourly.amount == 12_500

test "a bad clause is refused, with its line" {
  (rule, mistake) = each(
    ("pay well", Mistake.unknown_rule),
    ("pay 13.00 an hour", Mistake.repeated_rule),
    ("wages are in aed with 2 decimals", Mistake.bad_currency),
    ("wages are in AED with 5 decimals", Mistake.bad_currency),
    ("overtime after 8:00 a day pays 125", Mistake.bad_percent),
    ("overtime after 8:00 a day pays -125%", Mistake.bad_percent),
    ("overtime after 8:00 a day pays 99.99%", Mistake.below_ordinary),
    ("overtime after 24:01 a day pays 125%", Mistake.bad_length),
    ("overtime after 168:01 a week from monday pays 125%", Mistake.bad_length),
    ("a missing clock-out makes the day up to 0:00", Mistake.bad_length),
    ("rest day someday pays 150%", Mistake.bad_weekday),
    ("rest day friday pays 50%", Mistake.below_ordinary),
    ("night from 22:00 to 22:00 adds 25%", Mistake.bad_night),
    ("night from 22:00 to 25:00 adds 25%", Mistake.bad_night),
    ("deductions take at most 100.01% of gross pay", Mistake.above_gross),
    ("never deduct Visa", Mistake.bad_name),
    ("never deduct visa,", Mistake.bad_name),
    ("allowance Housing is 400 a month", Mistake.bad_name),
    ("allowance housing is 400 a year", Mistake.unknown_rule),
  )

  expect with_clause(rule) fails BadContract { line: 4, mistake }
}

test "the workday begins at a time from 00:00 to 23:59" {
  expect with_clause("the workday begins at 00:00").workday?.begins == 0
  expect with_clause("the workday begins at 23:59").workday?.begins == 1439

  source = noon_contract.replace("12:00", each("24:00", "12:60", "noon", "-1:00", "12"))
  expect compile(source) fails BadContract { line: 4, mistake: :bad_workday }
}

test "the workday can't begin twice" {
  source = "{noon_contract}\n9: the workday begins at 04:00"
  expect compile(source) fails BadContract { line: 11, mistake: :repeated_rule }
}

test "a day off counts as 0:01 to 24:00" {
  expect with_clause("a day off counts as 0:01").day_off?.minutes == 1
  expect with_clause("a day off counts as 24:00").day_off?.minutes == 1440

  source = leave_contract.replace("as 8:00", each("as 0:00", "as 24:01", "as 8"))
  expect compile(source) fails BadContract { line: 12, mistake: :bad_length }
}

test "holiday work pays at least 100%" {
  expect compile(leave_contract.replace("200%", "100%")).holiday is some(rate)
    and rate.percent == 100

  source = leave_contract.replace("200%", each("99%", "99.99%"))
  expect compile(source) fails BadContract { line: 13, mistake: :below_ordinary }
}

fn with_sick_pay(steps: Str) -> Terms {
  compile(leave_contract.replace("100% for 15 days then 50% for 30 days", steps))
}

test "leave is compiled with its steps, and pays nothing after the last has ended" {
  expect compile(leave_contract).leave is [annual, sick]
    and (annual.name, annual.clause.reference) == ("annual", "7.3")
    and annual.steps == []
    and annual.thereafter == 100
    and sick.steps == [Step { percent: 100, days: 15 }, Step { percent: 50, days: 30 }]
    and sick.thereafter == 0

  expect with_sick_pay("0% for 1 days then 100% for 366 days then 12.5%").leave is [_, sick]
    and sick.steps == [Step { percent: 0, days: 1 }, Step { percent: 100, days: 366 }]
    and sick.thereafter == 12.5

  expect compile("{leave_contract}\n7.5: leave unpaid pays 0%").leave.size == 3
}

test "bad steps of leave are refused, with their line" {
  (steps, mistake) = each(
    ("101%", Mistake.above_ordinary),
    ("100.01% for 15 days", Mistake.above_ordinary),
    ("100% for 0 days", Mistake.bad_leave_days),
    ("100% for 367 days", Mistake.bad_leave_days),
    ("100% for 1.5 days", Mistake.bad_leave_days),
    ("100% for 15 days then half", Mistake.bad_percent),
    ("100% then 50% for 30 days", Mistake.unknown_rule),
    ("100% for 15 days then", Mistake.unknown_rule),
    ("100% for 15 days 50%", Mistake.unknown_rule),
    ("100% for 15", Mistake.unknown_rule),
    ("100% for 1 day", Mistake.unknown_rule),
    ("", Mistake.unknown_rule),
  )

  expect with_sick_pay(steps) fails BadContract { line: 15, mistake }
}

test "a kind of leave is named as an allowance is, and only once" {
  (name, mistake) = each(("annual", Mistake.repeated_rule), ("Annual", Mistake.bad_name))
  source = "{leave_contract}\n8: leave {name} pays 50%"
  expect compile(source) fails BadContract { line: 16, mistake }
}

test "holidays and leave need the length of a day off, anywhere in the contract" {
  rule = each("work on a public holiday pays 200%", "leave unpaid pays 0%")
  expect with_clause(rule) fails BadContract { line: none, mistake: :no_day_off }

  without = leave_contract.replace("7.1: ", "# ")
  expect compile(without) fails BadContract { line: none, mistake: :no_day_off }
  expect compile("{without}\n7.1: a day off counts as 8:00") == compile(leave_contract)
}

test "an allowance can't be granted twice" {
  expect with_clause(
    "allowance food is 300 a month\n5: allowance food is 10 a day present"
  ) fails BadContract { line: 5, mistake: :repeated_rule }
}

test "a category can't be both allowed and forbidden" {
  (first, second) = each(("may", "never"), ("never", "may"))
  expect with_clause(
    "{first} deduct visa, fine\n5: {second} deduct damage, fine"
  ) fails BadContract { line: 5, mistake: :repeated_rule }
}

expect with_clause("may deduct advance") fails BadContract { line: none, mistake: :no_cap }

test "an amount is never rounded or guessed" {
  amount = each("0", "0.00", "12.505", "-1", "+1", "1,200", "1e3", ".5", "92233720368547758.08")
  expect compile(least.replace("12.5", amount)) fails BadContract { line: 2, mistake: :bad_amount }
}

test "a clause needs a number" {
  line = each("rest day friday pays 150%", ": rest day friday pays 150%")
  expect compile(line) fails BadContract { line: 1, mistake: :no_reference }
}

test "a stray line break doesn't hide a clause in a comment" {
  expect compile("{least}\n# Overtime\r4: overtime after 8:00 a day pays 125%") fails BadContract {
    line: 4,
    mistake: :bad_line_break,
  }
}

test "an invisible character before its # doesn't make a comment a clause" {
  capped = "{least}\n4: deductions take at most 10% of gross pay"
  expect compile("{capped}\n\u{200f}# 5: may deduct visa") fails BadContract {
    line: 5,
    mistake: :no_reference,
  }
}

test "a struck-out clause is refused" {
  number = each("// 9", "-- 9", "; 9", "* 9", "\u{ff03} 9", "\u{200f}// 9", "\u{640}\u{640} 9")
  source = "{noon_contract}\n{number}: may deduct fine"
  expect compile(source) fails BadContract { line: 11, mistake: :no_reference }
}

test "a clause's number may be in any script, or be another's too" {
  number = each("Art. 4(a)", "(a)", "§ 9", "مادة #2", "٩", "8", "\u{200f}9")
  expect compile("{noon_contract}\n{number}: may deduct fine").allowed is [fine]
    and fine.clause.reference == number
}

// Compiles a contract that has a cap and allows no deduction, with this as its 16th line.
fn with_last_line(line: Str) -> Terms {
  compile("{joiner_contract}\n6.1: deductions take at most 10% of gross pay\n{line}")
}

test "a comment within a line can't put a rule in force" {
  number = each("9. never deduct fine # was", "9 # removed", "9#old", "9#", "9 # 1")
  expect with_last_line("{number}: may deduct fine") fails BadContract {
    line: 16,
    mistake: :stray_hash,
  }
}

test "a clause's number has three words at most" {
  long = "Annex 2 part 9".replace(" ", each(" ", "\t", "\u{a0}"))
  expect with_last_line("{long}: may deduct fine") fails BadContract {
    line: 16,
    mistake: :long_reference,
  }

  number = each("Annex 2 (b)", "Clause #9", "مادة #٩", "(deleted) 9", "\u{200f} Annex  2  (b)")
  expect with_last_line("{number}: may deduct fine").allowed is [fine]
    and fine.clause.reference == number
}

test "a rule isn't lost in the number of the clause after it" {
  (written, mistyped, line) = each(
    ("3.1: overtime after 8:00 a day pays 125%", "3.1:overtime after 8:00 a day pays 125% ", 5),
    ("4.1: rest day friday pays 150%", "4.1 rest day friday pays 150%", 7),
  )

  source = joiner_contract.replace(written, "{mistyped} 6: never deduct visa")
  expect compile(source) fails BadContract { line, mistake: :long_reference }
}

test "a contract that leaves out a needed rule is refused" {
  expect compile("") fails BadContract { line: none, mistake: :no_currency }
  expect compile(least.replace("1: ", "# ")) fails BadContract { line: 2, mistake: :no_currency }
  expect compile(least.replace("2: ", "# ")) fails BadContract {
    line: none,
    mistake: :no_hourly_pay,
  }

  expect compile(least.replace("3: ", "# ")) fails BadContract { line: none, mistake: :no_estimate }
}

test "any text in a number's place is compiled or refused, without a panic" (word: Text) {
  for rule in ["overtime after {word} a day pays 125%", "night from 1:00 to 2:00 adds {word}%"] {
    _ = with_clause(rule) catch BadContract(_) { continue }
  }
}
