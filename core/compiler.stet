// Compiles a contract's text, which has one numbered clause on each line. README.md lists them.

part compiler_claims

import unicode
import ./clock { MinuteOfDay, Weekday }
import ./terms {
  Allowance, DeductionLimit, Listed, Share, Per, Clause, Currency, DailyOvertime, DayLength,
  Decimals, Estimate, FullDayOff, HourlyPay, LeaveKind, Money, Night, Percent, Percentage, Rate,
  RestDays, Step, StepDays, Terms, WeeklyOvertime, Workday,
}

pub table Mistake | explanation: Str {
  no_reference    | "a clause begins with its number, a colon and a space"
  unknown_rule    | "this isn't one of the rules that a contract can have"
  repeated_rule   | "an earlier clause already settles this"
  bad_currency    | "a currency has three capital letters, and 0 to 4 decimals"
  bad_amount      | "an amount is a number above 0, with no more decimals than its currency"
  bad_percent     | "a percentage is written like 125% or 112.5%"
  below_ordinary  | "overtime, rest days and holiday work can't pay less than 100%"
  above_gross     | "deductions can't take more than 100%"
  bad_length      | "a length of time is written like 8:00, and has to fit in its day or week"
  bad_night       | "the night runs between two different times of day, written like 22:00"
  bad_weekday     | "a day of the week is written like friday"
  bad_name        | "a name has only lower-case letters, digits and underscores"
  no_currency     | "no clause names the currency, above the first amount"
  no_hourly_pay   | "no clause gives the hourly pay"
  no_estimate     | "no clause says what a missing clock-out is paid"
  no_cap          | "deductions are allowed, but no clause caps them"
  bad_line_break  | "a line has to end with LF or CR LF, and this has another kind of break in it"
  bad_workday     | "the workday begins at a time from 00:00 to 23:59"
  no_day_off      | "holidays or leave are paid, but no clause says what a day off counts as"
  above_ordinary  | "leave can't pay more than 100%"
  bad_leave_days  | "a step of leave lasts 1 to 366 days"
  stray_hash      | "a # in a clause's number needs a digit right after it, so put a comment on its own line"
  long_reference  | "a clause's number has three words at most, so shorten it, or end it with a colon and a space"
}

// Why a contract was refused. Lines count from 1, and there's none if a whole clause is missing.
pub data BadContract { line: Int?, mistake: Mistake }

BadContract is Shown {
  fn text(self) -> Text {
    line = @line else return @mistake.explanation
    "line {line}: {@mistake.explanation}"
  }
}

// The rules that have been read so far.
type Draft {
  currency: Currency? = none,
  hourly: HourlyPay? = none,
  estimate: Estimate? = none,
  workday: Workday? = none,
  daily: DailyOvertime? = none,
  weekly: WeeklyOvertime? = none,
  rest: RestDays? = none,
  night: Night? = none,
  day_off: FullDayOff? = none,
  holiday: Rate? = none,
  leave: List<LeaveKind> = [],
  allowances: List<Allowance> = [],
  deduction_limit: DeductionLimit? = none,
  allowed: List<Listed> = [],
  forbidden: List<Listed> = [],
}

pub fn compile(source: Str) -> Terms {
  claim if succeeds { are_terms_of(result, source) }
  claim if succeeds { is_all_numbered(source) }
  claim if succeeds { can_pay_days_off(result) }

  var draft = Draft {}

  // Windows editors put a byte-order mark at the start of a file.
  lines = source.trim_prefix("\u{feff}").lines()
  for index, line in lines {
    invariant is_draft_of(draft, lines[..index])
    invariant every earlier in lines[..index] { is_skipped(earlier) or is_numbered(earlier) }

    if line.is_blank() { continue }
    if has_line_break(line.trim()) {
      fail BadContract { line: index + 1, mistake: :bad_line_break }
    }

    if line.trim().starts_with("#") { continue }
    draft.add(read_clause(line)) catch mistake { fail BadContract { line: index + 1, mistake } }
  }

  draft.finish() catch mistake { fail BadContract { line: none, mistake } }
}

// Some editors begin a new line at these. A clause after one would be lost in a comment, and a
// clause before one in the next clause's number.
fn has_line_break(text: Str) -> Bool {
  text.chars.any(c => c is '\r' | '\u{b}' | '\u{c}' | '\u{85}' | '\u{2028}' | '\u{2029}')
}

fn read_clause(line: Str) -> Clause {
  claim if succeeds { is_numbered(line) }
  claim if succeeds and not is_skipped(line) { is_written_on(result, line) }

  (reference, rest) = line.cut_text(": ")
  text = rest else fail Mistake.no_reference

  // A line that begins with a mark such as // or -- looks struck out, and mustn't be in force.
  first = reference.chars.first_where(c => not is_invisible(c)) else fail Mistake.no_reference
  if not can_begin_number(first) { fail Mistake.no_reference }

  // After a mistyped colon, the number would take in a rule or a comment, up to the next one.
  if has_stray_hash(reference) { fail Mistake.stray_hash }
  if count_words(reference) > 3 { fail Mistake.long_reference }
  Clause { reference: reference.trim(), text: text.trim() }
}

fn has_stray_hash(text: Str) -> Bool {
  var needs_digit = false
  for c in text.chars {
    if needs_digit and not unicode.is_digit(c) { return true }
    needs_digit = c == '#'
  }

  needs_digit
}

// A direction mark between two spaces isn't a word, since its writer can't see it.
fn count_words(text: Str) -> Int {
  unicode.words(text).count(word => not word.chars.all(is_invisible))
}

// Unicode counts this Arabic stroke as a letter, but people type it as a dash.
const tatweel: Char = '\u{640}'

fn can_begin_number(c: Char) -> Bool {
  c != tatweel and (unicode.is_letter(c) or unicode.is_digit(c) or c is '(' | '§')
}

fn is_invisible(c: Char) -> Bool {
  c.is_space() or c.is_unsafe_to_print() or unicode.is_default_ignorable(c)
}

fn Draft.add(edit self, clause: Clause) {
  claim if succeeds { has_rule(self, clause) }
  claim if succeeds {
    every other: Clause {
      if has_rule(old self, other) { has_rule(self, other) }
    }
  }

  claim if succeeds {
    every other: Clause {
      if cites(self, other) { other == clause or cites(old self, other) }
    }
  }

  claim if succeeds and @currency is some(currency) {
    old @currency == currency or states_currency(clause, currency)
  }

  claim if succeeds and is_as_stated(old self) { is_as_stated(self) }

  // A list such as "friday, saturday" is matched as one word.
  joined = clause.text.replace(", ", ",")
  words = joined.words().list()
  match words {
    ["wages", "are", "in", code, "with", decimals, "decimals"] =>
      settle(edit @currency, read_currency(code, decimals))

    ["pay", amount, "an", "hour"] =>
      settle(edit @hourly, HourlyPay { amount: @read_amount(amount), clause })

    ["overtime", "after", limit, "a", "day", "pays", percent] => settle(edit @daily, DailyOvertime {
      after_minutes: read_limit(limit, days: 1),
      rate: read_base_rate(percent, clause),
    })

    ["overtime", "after", limit, "a", "week", "from", weekday, "pays", percent] => settle(
      edit @weekly,
      WeeklyOvertime {
        after_minutes: read_limit(limit, days: 7),
        first_day: read_weekday(weekday),
        rate: read_base_rate(percent, clause),
      },
    )

    ["rest", "day", weekdays, "pays", percent] => settle(edit @rest, RestDays {
      weekdays: weekdays.split(',').map(read_weekday),
      rate: read_base_rate(percent, clause),
    })

    ["night", "from", from, "to", until, "adds", percent] =>
      settle(edit @night, read_night(from, until, Rate { percent: read_percent(percent), clause }))

    ["a", "missing", "clock-out", "makes", "the", "day", "up", "to", length] => {
      day_minutes = DayLength.of(read_limit(length, days: 1)) else fail Mistake.bad_length
      settle(edit @estimate, Estimate { day_minutes, clause })
    }

    ["the", "workday", "begins", "at", time_of_day] => {
      begins = clock.read_time_of_day(time_of_day) else fail Mistake.bad_workday
      settle(edit @workday, Workday { begins, clause })
    }

    ["a", "day", "off", "counts", "as", length] => {
      minutes = DayLength.of(read_limit(length, days: 1)) else fail Mistake.bad_length
      settle(edit @day_off, FullDayOff { minutes, clause })
    }

    ["work", "on", "a", "public", "holiday", "pays", percent] =>
      settle(edit @holiday, read_base_rate(percent, clause))

    ["leave", name, "pays", ..] => {
      if @leave.any(earlier => earlier.name == name) { fail Mistake.repeated_rule }
      @leave.push(read_leave(name, words[3..], clause))
    }

    ["allowance", name, "is", amount, "a", "month"] => @add_allowance(name, amount, :month, clause)

    ["allowance", name, "is", amount, "a", "month", "without", "absence"] =>
      @add_allowance(name, amount, :month_without_absence, clause)

    ["allowance", name, "is", amount, "a", "day", "present"] =>
      @add_allowance(name, amount, :day_present, clause)

    ["deductions", "take", "at", "most", share, "of", "gross", "pay"] => {
      percent = Share.of(read_percent(share)) else fail Mistake.above_gross
      settle(edit @deduction_limit, DeductionLimit { percent, clause })
    }

    ["may", "deduct", names] => {
      frozen = Frozen.of(clause)
      for name in names.split(',') {
        invariant lists_all_but(@allowed, names, clause, _rest.remaining())

        @allowed.push(@new_listing(name, frozen))
      }
    }

    ["never", "deduct", names] => {
      frozen = Frozen.of(clause)
      for name in names.split(',') {
        invariant lists_all_but(@forbidden, names, clause, _rest.remaining())

        @forbidden.push(@new_listing(name, frozen))
      }
    }

    else => fail Mistake.unknown_rule
  }
}

fn Draft.add_allowance(edit self, name: Str, amount: Str, per: Per, clause: Clause) {
  if @allowances.any(earlier => earlier.name == name) { fail Mistake.repeated_rule }
  @allowances.push(Allowance { name: read_name(name), amount: @read_amount(amount), per, clause })
}

fn Draft.new_listing(self, name: Str, clause: Frozen<Clause>) -> Listed {
  is_allowed = @allowed.any(earlier => earlier.category == name)
  is_forbidden = @forbidden.any(earlier => earlier.category == name)
  if is_allowed or is_forbidden { fail Mistake.repeated_rule }
  Listed { category: read_name(name), clause }
}

fn Draft.finish(self) -> Terms {
  if not @allowed.is_empty() and @deduction_limit is none { fail Mistake.no_cap }
  pays_days_off = @holiday is not none or not @leave.is_empty()
  if pays_days_off and @day_off is none { fail Mistake.no_day_off }

  Terms {
    currency: @currency else fail Mistake.no_currency,
    hourly: @hourly else fail Mistake.no_hourly_pay,
    estimate: @estimate else fail Mistake.no_estimate,
    workday: @workday,
    daily: @daily,
    weekly: @weekly,
    rest: @rest,
    night: @night,
    day_off: @day_off,
    holiday: @holiday,
    leave: @leave,
    allowances: @allowances,
    deduction_limit: @deduction_limit,
    allowed: @allowed,
    forbidden: @forbidden,
  }
}

// With two clauses on one subject, a payslip could follow either, so the second is refused.
fn settle<Rule: Owned>(edit slot: Rule?, take rule: Rule) {
  if slot is not none { fail Mistake.repeated_rule }
  slot = rule
}

fn read_currency(code: Str, decimals: Str) -> Currency {
  if code.size != 3 or not code.bytes.all(c => c is 'A'..='Z') { fail Mistake.bad_currency }
  places = decimals.to_u64() else fail Mistake.bad_currency
  Currency { code, decimals: Decimals.of(places) else fail Mistake.bad_currency }
}

fn Draft.read_amount(self, text: Str) -> Money {
  currency = @currency else fail Mistake.no_currency
  amount = read_number(text, currency.decimals) else fail Mistake.bad_amount
  if amount == 0 { fail Mistake.bad_amount }
  amount
}

// Reads digits with an optional point, as a count of the last of `places` decimal places.
fn read_number(text: Str, places: Decimals) -> Money? {
  claim if result is some(units) { spells_number(text, places, units) }

  (whole, after_point) = text.cut('.')
  fraction = after_point else ""
  if whole.is_empty() or fraction.size > places { return none }
  proof zeros_multiply(whole + fraction, places - fraction.size)
  Money.of(try "{whole}{fraction.pad_end(places, '0')}".to_u64())
}

fn read_percent(text: Str) -> Percent {
  claim if succeeds { spells_percent(text, result) }

  number = text.strip_suffix("%") else fail Mistake.bad_percent
  Percentage.units(read_number(number, 2) else fail Mistake.bad_percent)
}

// "Pays 25%" is most likely a slip for 125%, and would cut the pay for the hardest hours.
fn read_base_rate(text: Str, clause: Clause) -> Rate {
  percent = read_percent(text)
  if percent < 100 { fail Mistake.below_ordinary }
  Rate { percent, clause }
}

// Reads words such as "100% for 15 days then 50%". Each step but the last takes five of them.
fn read_leave(name: Str, words: [Str], clause: Clause) -> LeaveKind {
  var kind = LeaveKind { name: read_name(name), steps: [], thereafter: 0, clause }
  loop {
    match words[5 * kind.steps.size..] {
      [percent, "for", days, "days", "then", ..] => kind.steps.push(read_step(percent, days))
      [percent, "for", days, "days"] => {
        kind.steps.push(read_step(percent, days))
        return kind
      }
      [percent] => return LeaveKind { ..kind, thereafter: read_leave_percent(percent) }
      else => fail Mistake.unknown_rule
    }
  }
}

fn read_step(percent: Str, days: Str) -> Step {
  count = days.to_u64() else fail Mistake.bad_leave_days
  Step {
    percent: read_leave_percent(percent),
    days: StepDays.of(count) else fail Mistake.bad_leave_days,
  }
}

fn read_leave_percent(text: Str) -> Share {
  Share.of(read_percent(text)) else fail Mistake.above_ordinary
}

// A limit such as 80:00 a day is a slip that would quietly turn overtime off.
fn read_limit(text: Str, days: u8) -> Size {
  minutes = clock.read_length(text) else fail Mistake.bad_length
  if minutes > Int(days) * clock.minutes_per_day { fail Mistake.bad_length }
  minutes
}

// A name is a key for the caller's translations, so each has only one spelling.
fn read_name(text: Str) -> Text {
  if text.is_empty() or not text.bytes.all(c => c is 'a'..='z' | '0'..='9' | '_') {
    fail Mistake.bad_name
  }

  text
}

fn read_weekday(text: Str) -> Weekday { Weekday.from_name(text) else fail Mistake.bad_weekday }

fn read_night(from_text: Str, until_text: Str, rate: Rate) -> Night {
  from = clock.read_time_of_day(from_text) else fail Mistake.bad_night
  until = if until_text == "24:00" {
    0
  } else {
    clock.read_time_of_day(until_text) else fail Mistake.bad_night
  }

  if from == until { fail Mistake.bad_night }
  Night { from, until, rate }
}
