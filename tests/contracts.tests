// Writes random terms out as a contract, in any order and spacing, and compiles them back.

import random { Rng }
import unicode
import /core/clock { Weekday }
import /core/compiler { BadContract }
import /core/helpers { hours }
import /core/terms {
  Allowance, Clause, Currency, DailyOvertime, DeductionLimit, Estimate, FullDayOff, HourlyPay,
  LeaveKind, Listed, Night, Per, Percentage, Rate, RestDays, Step, Terms, WeeklyOvertime, Workday,
}

// Keeps each clause that it's asked to write.
type Writer { rng: Rng, clauses: List<Clause> = [] }

fn Writer.pick(edit self, choices: [Str]) -> Text { choices[@rng.below(choices.size)] }

fn Writer.clause(edit self, rule: Str) -> Clause {
  clause = Clause {
    reference: "{@pick(["", "4.", "Art. ", "مادة "])}{@clauses.size}",
    text: rule.replace(" ", @pick([" ", "  ", "\t"])).replace(",", @pick([",", ", "])),
  }

  @clauses.push(clause)
  clause
}

// Writes a count of the last of `places` decimal places, with or without the zeros at its end.
fn Writer.number(edit self, units: Int, places: Int) -> Text {
  if places == 0 { return "{units}" }
  digits = units.zero_pad(places + 1)
  text = "{digits[..digits.size - places]}.{digits[digits.size - places..]}"
  if @rng.below(2) == 0 { text } else { text.without_trailing_zeros() }
}

// Returns 0 to `most`, which is often a round number.
fn Writer.units(edit self, most: Int) -> Int {
  step = [1, 10, 100, 10_000][@rng.below(4)]
  @rng.below(most / step + 1) * step
}

fn Writer.rate(edit self, rule: Str, least: Int) -> Rate {
  units = least + @units(30_000)
  Rate { percent: Percentage.units(units), clause: @clause("{rule} {@number(units, 2)}%") }
}

fn Writer.least_terms(edit self) -> Terms {
  currency = Currency { code: @pick(["AED", "KWD", "QAR"]), decimals: @rng.below(5) }
  _ = @clause("wages are in {currency.code} with {currency.decimals} decimals")
  (amount, day_minutes) = (max(1, @units(1_000_000)), 1 + @rng.below(1440))
  pay = @clause("pay {@number(amount, currency.decimals)} an hour")
  estimate = @clause("a missing clock-out makes the day up to {hours(day_minutes)}")
  Terms {
    currency,
    hourly: HourlyPay { amount, clause: pay },
    estimate: Estimate { day_minutes, clause: estimate },
    workday: none,
    daily: none,
    weekly: none,
    rest: none,
    night: none,
    day_off: none,
    holiday: none,
    leave: [],
    allowances: [],
    deduction_limit: none,
    allowed: [],
    forbidden: [],
  }
}

type Subject =
  | workday
  | daily
  | weekly
  | rest
  | night
  | day_off
  | holiday
  | cap
  | allowance
  | permit
  | ban
  | leave

fn Writer.add(edit self, edit terms: Terms, subject: Subject) {
  var days = copy Weekday.all[..]
  @rng.shuffle(edit days)
  names = List.filled_by(1 + @rng.below(4), at => "name_{@clauses.size}{"_x".repeat(at)}")

  match subject {
    :workday => {
      begins = @rng.below(1440)
      terms.workday = Workday { begins, clause: @clause("the workday begins at {hours(begins)}") }
    }
    :daily => {
      after_minutes = @rng.below(1441)
      rate = @rate("overtime after {hours(after_minutes)} a day pays", 10_000)
      terms.daily = DailyOvertime { after_minutes, rate }
    }
    :weekly => {
      after_minutes = @rng.below(7 * 1440 + 1)
      rate = @rate("overtime after {hours(after_minutes)} a week from {days[0].name} pays", 10_000)
      terms.weekly = WeeklyOvertime { after_minutes, first_day: days[0], rate }
    }
    :rest => {
      days.truncate(1 + @rng.below(7))
      rate = @rate("rest day {days.map(day => day.name).join(",")} pays", 10_000)
      terms.rest = RestDays { weekdays: days, rate }
    }
    :night => {
      from = @rng.below(1440)
      until = (from + 1 + @rng.below(1439)) % 1440
      rate = @rate("night from {hours(from)} to {hours(until)} adds", 0)
      terms.night = Night { from, until, rate }
    }
    :day_off => {
      minutes = 1 + @rng.below(1440)
      clause = @clause("a day off counts as {hours(minutes)}")
      terms.day_off = FullDayOff { minutes, clause }
    }
    :holiday => terms.holiday = @rate("work on a public holiday pays", 10_000)
    :cap => {
      units = @units(10_000)
      clause = @clause("deductions take at most {@number(units, 2)}% of gross pay")
      terms.deduction_limit = DeductionLimit { percent: Percentage.units(units), clause }
    }
    :allowance => {
      (amount, per) = (max(1, @units(100_000_000)), Per.all[@rng.below(3)])
      written = @number(amount, terms.currency.decimals)
      clause = @clause("allowance {names[0]} is {written} a {per.name.replace("_", " ")}")
      terms.allowances.push(Allowance { name: names[0], amount, per, clause })
    }
    :permit => {
      clause = @clause("may deduct {names.join(",")}")
      for category in names {
        terms.allowed.push(Listed { category, clause: Frozen.of(clause) })
      }
    }
    :ban => {
      clause = @clause("never deduct {names.join(",")}")
      for category in names {
        terms.forbidden.push(Listed { category, clause: Frozen.of(clause) })
      }
    }
    :leave => terms.leave.push(@leave(names[0]))
  }
}

fn Writer.leave(edit self, name: Str) -> LeaveKind {
  var steps = List<Step>(), parts = List<Text>()
  for _ in 0..@rng.below(5) {
    (units, days) = (@units(10_000), 1 + @rng.below(366))
    steps.push(Step { percent: Percentage.units(units), days })
    parts.push("{@number(units, 2)}% for {days} days")
  }

  is_endless = steps.is_empty() or @rng.below(2) == 0
  last = if is_endless { @units(10_000) } else { 0 }
  if is_endless { parts.push("{@number(last, 2)}%") }
  clause = @clause("leave {name} pays {parts.join(" then ")}")
  LeaveKind { name, steps, thereafter: Percentage.units(last), clause }
}

fn Writer.terms(edit self) -> Terms {
  var subjects = Subject.all + List.filled_by(8, at => Subject.all[Int(Subject.allowance) + at % 4])
  @rng.shuffle(edit subjects)

  var terms = @least_terms()
  for subject in subjects {
    if @rng.below(5) > 0 { @add(edit terms, subject) }
  }

  terms
}

fn Writer.source(edit self) -> Text {
  var text = @pick(["", "\u{feff}"])
  for clause in copy @clauses {
    text.add(@pick(["", "", "  ", "\n", " \t\r\n", " # 9: may deduct anything\n"]))
    text.add("{clause.reference}{@pick([": ", " :  "])}{clause.text}{@pick(["\n", "\r\n", " \n"])}")
  }

  text
}

test "a contract compiles to just the terms that it was written from" (seed: u64) {
  var writer = Writer { rng: random.new(seed) }
  terms = writer.terms()
  source = writer.source()
  if terms.deduction_limit is none and terms.allowed != [] {
    expect compiler.compile(source) fails BadContract { line: none, mistake: :no_cap }
  } else if terms.day_off is none and (terms.holiday is not none or terms.leave != []) {
    expect compiler.compile(source) fails BadContract { line: none, mistake: :no_day_off }
  } else {
    expect compiler.compile(source) == terms
    expect compiler.compile(source.trim_end()) == terms
  }
}

test "no clause can be given twice" (seed: u64) {
  var writer = Writer { rng: random.new(seed) }
  _ = writer.terms()
  source = writer.source()
  repeated = BadContract { line: source.count("\n") + 1, mistake: :repeated_rule }
  for clause in writer.clauses {
    expect compiler.compile("{source}99: {clause.text}") fails repeated
  }
}

test "however one of its lines ends, a contract is refused or keeps all its terms" (seed: u64) {
  var writer = Writer { rng: random.new(seed) }
  terms = writer.terms()
  source = writer.source()
  for at, byte in source.bytes {
    if byte != '\n' { continue }

    // These are all of Unicode's other line breaks.
    ending = writer.pick(["\r", "\u{b}", "\u{c}", "\u{85}", "\u{2028}", "\u{2029}"])
    compiled = compiler.compile(source[..at] + ending + source[at + 1..]) catch _ { continue }
    expect compiled == terms
  }
}

test "a clause whose colon is mistyped is refused, whatever follows its rule" (seed: u64) {
  var writer = Writer { rng: random.new(seed) }
  _ = writer.terms()
  lines = writer.clauses.map(clause => "{clause.reference}: {clause.text}")
  for at, clause in copy writer.clauses {
    colon = writer.pick([":", " ", ". ", "; ", ":\t", "\u{ff1a}"])
    after =
      writer.pick(["", " # was: may deduct fine", "#old: {clause.text}", " 9: never deduct x"])

    // A word processor may have put in other spaces.
    rule = clause.text.words().list().join(writer.pick([" ", "\t", "\u{a0}", "\u{3000}"]))

    var mistyped = copy lines
    mistyped[at] = clause.reference + colon + rule + after
    expect compiler.compile(mistyped.join("\n")) fails BadContract { line, .. } and line == at + 1
  }
}

fn is_unseen(c: Char) -> Bool {
  c.is_space() or c.is_unsafe_to_print() or unicode.is_default_ignorable(c)
}

test "whatever can't be seen before a comment, it never becomes a clause" {
  var writer = Writer { rng: random.new(0) }
  terms = writer.least_terms()
  source = writer.source()
  for code in 0..=0x10_ffff {
    c = Char.of(u32(code)) else continue
    if not is_unseen(c) { continue }

    compiled = compiler.compile("{source}{c} {c}# 9: never deduct visa") catch _ { continue }
    expect compiled == terms
  }
}

test "a line is in force just if it begins with a letter, a digit, ( or §" {
  set_time_limit(120s)
  var writer = Writer { rng: random.new(0) }
  _ = writer.least_terms()
  source = writer.source().replace("\u{feff}", "")
  for code in 0..=0x10_ffff {
    c = Char.of(u32(code)) else continue
    if is_unseen(c) or c == '#' { continue }

    // The line comes first, so that most of these contracts are refused quickly.
    marked = "{writer.pick(["", " ", "\u{200f}", "\u{3164}"])}{c} 9: never deduct visa\n{source}"
    kind = unicode.category(c).label
    is_arabic_dash = c == '\u{640}'
    if (kind.starts_with("L") and not is_arabic_dash) or kind == "Nd" or c is '(' | '§' {
      expect compiler.compile(marked).forbidden.size == 1
    } else {
      expect compiler.compile(marked) fails BadContract { line: 1, mistake: :no_reference }
    }
  }
}

test "a line with a # in its number is in force just if a digit follows that at once" {
  set_time_limit(120s)
  var writer = Writer { rng: random.new(0) }
  _ = writer.least_terms()
  source = writer.source().replace("\u{feff}", "")
  for code in 0..=0x10_ffff {
    c = Char.of(u32(code)) else continue
    contract = "{writer.pick(["9", "9 ", "A#1"])}#{c}1: never deduct visa\n{source}"
    if unicode.category(c).label == "Nd" {
      expect compiler.compile(contract).forbidden.size == 1
    } else {
      expect compiler.compile(contract) fails BadContract { line: 1, .. }
    }
  }
}
