// What it means for compiled terms to be those of a contract's text.

part of compiler

// Each clause of the text is in the terms, they have no others, and each rule is what its clause
// says.
pub spec fn are_terms_of(terms: Terms, source: Str) -> Bool {
  is_draft_of(as_draft(terms), source.trim_prefix("\u{feff}").lines())
}

// Each line is skipped or begins with a number, so none was struck out with a mark such as //
// or --.
pub spec fn is_all_numbered(source: Str) -> Bool {
  every line in source.trim_prefix("\u{feff}").lines() { is_skipped(line) or is_numbered(line) }
}

spec fn is_numbered(line: Str) -> Bool {
  opaque

  number = line.cut_text(": ").0.char_list()
  any at, c in number {
    (unicode.is_letter(c) or unicode.is_digit(c) or c is '(' | '§')
      and c != tatweel
      and not is_invisible(c)
      and every before in 0..at { is_invisible(number[before]) }
  }
}

// A contract that has holidays or leave says how long a day off is.
pub spec fn can_pay_days_off(terms: Terms) -> Bool {
  terms.day_off is not none or (terms.holiday is none and terms.leave.size == 0)
}

spec fn as_draft(terms: Terms) -> Draft {
  Draft {
    currency: terms.currency,
    hourly: terms.hourly,
    estimate: terms.estimate,
    workday: terms.workday,
    daily: terms.daily,
    weekly: terms.weekly,
    rest: terms.rest,
    night: terms.night,
    day_off: terms.day_off,
    holiday: terms.holiday,
    leave: terms.leave,
    allowances: terms.allowances,
    deduction_limit: terms.deduction_limit,
    allowed: terms.allowed,
    forbidden: terms.forbidden,
  }
}

spec fn is_draft_of(draft: Draft, lines: [Str]) -> Bool {
  has_all = every line in lines {
    is_skipped(line)
      or any clause: Clause { is_written_on(clause, line) and has_rule(draft, clause) }
  }

  has_no_others = every clause: Clause {
    not cites(draft, clause) or any line in lines { is_written_on(clause, line) }
  }

  has_currency = draft.currency is not some(currency) or any line in lines {
    any clause: Clause {
      is_written_on(clause, line) and states_currency(clause, currency)
    }
  }

  has_all and has_no_others and has_currency and is_as_stated(draft)
}

spec fn is_skipped(line: Str) -> Bool { line.is_blank() or line.trim().starts_with("#") }

spec fn is_written_on(clause: Clause, line: Str) -> Bool {
  (reference, rest) = line.cut_text(": ")
  not is_skipped(line)
    and rest is some(text)
    and clause.reference == reference.trim()
    and clause.text == text.trim()
}

spec fn words_of(clause: Clause) -> List<List<u8>> { clause.text.replace(", ", ",").word_list() }

// The draft has all that the clause gives, in the place for its subject.
spec fn has_rule(draft: Draft, clause: Clause) -> Bool {
  match words_of(clause) {
    ["wages", ..] => draft.currency is some(currency) and states_currency(clause, currency)
    ["pay", ..] => draft.hourly?.clause == clause
    ["a", "missing", ..] => draft.estimate?.clause == clause
    ["the", "workday", ..] => draft.workday?.clause == clause
    ["overtime", _, _, _, "day", ..] => draft.daily?.rate.clause == clause
    ["overtime", _, _, _, "week", ..] => draft.weekly?.rate.clause == clause
    ["rest", ..] => draft.rest?.rate.clause == clause
    ["night", ..] => draft.night?.rate.clause == clause
    ["a", "day", ..] => draft.day_off?.clause == clause
    ["work", ..] => draft.holiday?.clause == clause
    ["leave", ..] => draft.leave.any(kind => kind.clause == clause)
    ["allowance", ..] => draft.allowances.any(allowance => allowance.clause == clause)
    ["deductions", ..] => draft.deduction_limit?.clause == clause
    ["may", "deduct", names] => lists_all(draft.allowed, names, clause)
    ["never", "deduct", names] => lists_all(draft.forbidden, names, clause)
    else => false
  }
}

spec fn lists_all(listings: [Listed], names: [u8], clause: Clause) -> Bool {
  every name in names.parts(',') {
    any listed in listings { listed.category == name and listed.clause == clause }
  }
}

spec fn lists_all_but(listings: [Listed], names: [u8], clause: Clause, left: [List<u8>]) -> Bool {
  every name in names.parts(',') {
    left.has(name) or any listed in listings { listed.category == name and listed.clause == clause }
  }
}

spec fn cites(draft: Draft, clause: Clause) -> Bool {
  draft.hourly?.clause == clause
    or draft.estimate?.clause == clause
    or draft.workday?.clause == clause
    or draft.daily?.rate.clause == clause
    or draft.weekly?.rate.clause == clause
    or draft.rest?.rate.clause == clause
    or draft.night?.rate.clause == clause
    or draft.day_off?.clause == clause
    or draft.holiday?.clause == clause
    or draft.deduction_limit?.clause == clause
    or draft.leave.any(kind => kind.clause == clause)
    or draft.allowances.any(allowance => allowance.clause == clause)
    or draft.allowed.any(listed => listed.clause == clause)
    or draft.forbidden.any(listed => listed.clause == clause)
}

// Each rule is what the words of its own clause say.
spec fn is_as_stated(draft: Draft) -> Bool {
  has_time_as_stated(draft) and has_days_off_as_stated(draft) and has_money_as_stated(draft)
}

spec fn has_time_as_stated(draft: Draft) -> Bool {
  (draft.hourly is not some(hourly) or states_pay(hourly, draft.currency))
    and (draft.estimate is not some(estimate) or states_estimate(estimate))
    and (draft.workday is not some(workday) or states_workday(workday))
    and (draft.daily is not some(daily) or states_daily(daily))
    and (draft.weekly is not some(weekly) or states_weekly(weekly))
    and (draft.rest is not some(rest) or states_rest(rest))
    and (draft.night is not some(night) or states_night(night))
}

spec fn has_days_off_as_stated(draft: Draft) -> Bool {
  (draft.day_off is not some(day_off) or states_day_off(day_off))
    and (draft.holiday is not some(holiday) or states_holiday(holiday))
    and (every kind in draft.leave { states_leave(kind) })
    and every at, kind in draft.leave {
      every earlier in 0..at { draft.leave[earlier].name != kind.name }
    }
}

spec fn has_money_as_stated(draft: Draft) -> Bool {
  (draft.deduction_limit is not some(limit) or states_cap(limit))
    and (every listed in draft.allowed { states_listing("may", listed) })
    and (every listed in draft.forbidden { states_listing("never", listed) })
    and (every allowance in draft.allowances { states_allowance(allowance, draft.currency) })
    and every at, allowance in draft.allowances {
      every earlier in 0..at { draft.allowances[earlier].name != allowance.name }
    }
}

spec fn states_currency(clause: Clause, currency: Currency) -> Bool {
  words_of(clause) is ["wages", "are", "in", code, "with", decimals, "decimals"]
    and currency.code == code
    and currency.decimals == value_of_digits(decimals, 10)
}

spec fn states_pay(hourly: HourlyPay, currency: Currency?) -> Bool {
  words_of(hourly.clause) is ["pay", amount, "an", "hour"]
    and spells_amount(amount, currency, hourly.amount)
}

spec fn states_estimate(estimate: Estimate) -> Bool {
  words_of(estimate.clause)
      is ["a", "missing", "clock-out", "makes", "the", "day", "up", "to", length]
    and clock.spells_length(length, estimate.day_minutes)
}

spec fn states_workday(workday: Workday) -> Bool {
  words_of(workday.clause) is ["the", "workday", "begins", "at", time_of_day]
    and clock.spells_length(time_of_day, workday.begins)
}

spec fn states_daily(daily: DailyOvertime) -> Bool {
  words_of(daily.rate.clause) is ["overtime", "after", limit, "a", "day", "pays", percent]
    and clock.spells_length(limit, daily.after_minutes)
    and spells_base_rate(percent, daily.rate)
}

spec fn states_weekly(weekly: WeeklyOvertime) -> Bool {
  words_of(weekly.rate.clause)
      is ["overtime", "after", limit, "a", "week", "from", weekday, "pays", percent]
    and clock.spells_length(limit, weekly.after_minutes)
    and weekly.first_day.name == weekday
    and spells_base_rate(percent, weekly.rate)
}

spec fn states_rest(rest: RestDays) -> Bool {
  words_of(rest.rate.clause) is ["rest", "day", names, "pays", percent]
    and spells_base_rate(percent, rest.rate)
    and rest.weekdays.size == names.parts(',').size
    and every at, weekday in rest.weekdays { weekday.name == names.parts(',')[at] }
}

spec fn states_night(night: Night) -> Bool {
  words_of(night.rate.clause) is ["night", "from", from, "to", until, "adds", percent]
    and clock.spells_length(from, night.from)
    and (clock.spells_length(until, night.until) or (until == "24:00" and night.until == 0))
    and spells_percent(percent, night.rate.percent)
}

spec fn states_day_off(day_off: FullDayOff) -> Bool {
  words_of(day_off.clause) is ["a", "day", "off", "counts", "as", length]
    and clock.spells_length(length, day_off.minutes)
}

spec fn states_holiday(holiday: Rate) -> Bool {
  words_of(holiday.clause) is ["work", "on", "a", "public", "holiday", "pays", percent]
    and spells_base_rate(percent, holiday)
}

spec fn states_leave(kind: LeaveKind) -> Bool {
  words = words_of(kind.clause)
  words is ["leave", name, "pays", ..] and kind.name == name and spells_steps(words[3..], kind)
}

// The words are those of the steps that end, and then of one that doesn't, or else that's at 0%.
spec fn spells_steps(words: [List<u8>], kind: LeaveKind) -> Bool {
  end = 5 * kind.steps.size
  has_last_step = if words.size == end + 1 {
    spells_percent(words[end], kind.thereafter)
  } else {
    words.size == end - 1 and kind.thereafter == 0
  }

  has_last_step and every at, step in kind.steps { spells_step(words, 5 * at, step) }
}

spec fn spells_step(words: [List<u8>], from: Int, step: Step) -> Bool {
  0 <= from <= words.size - 4
    and spells_percent(words[from], step.percent)
    and words[from + 1] == "for"
    and step.days == value_of_digits(words[from + 2], 10)
    and words[from + 3] == "days"
    and (words.size == from + 4 or words[from + 4] == "then")
}

spec fn states_cap(limit: DeductionLimit) -> Bool {
  words_of(limit.clause) is ["deductions", "take", "at", "most", share, "of", "gross", "pay"]
    and spells_percent(share, limit.percent)
}

spec fn states_listing(verb: [u8], listed: Listed) -> Bool {
  words_of(listed.clause) is [first, "deduct", names]
    and first == verb
    and any name in names.parts(',') { listed.category == name }
}

spec fn states_allowance(allowance: Allowance, currency: Currency?) -> Bool {
  words = words_of(allowance.clause)
  words is ["allowance", name, "is", amount, "a", ..]
    and allowance.name == name
    and spells_amount(amount, currency, allowance.amount)
    and match allowance.per {
      :month => words[5..] is ["month"]
      :day_present => words[5..] is ["day", "present"]
      :month_without_absence => words[5..] is ["month", "without", "absence"]
    }
}

spec fn spells_amount(text: [u8], currency: Currency?, amount: Int) -> Bool {
  currency is some(known) and spells_number(text, known.decimals, amount) and amount > 0
}

// No other base category pays less than ordinary time.
spec fn spells_base_rate(text: [u8], rate: Rate) -> Bool {
  spells_percent(text, rate.percent) and rate.percent >= 100
}

spec fn spells_percent(text: [u8], percent: Percentage) -> Bool {
  text.last() == '%' and spells_number(text[..text.size - 1], 2, percent.units)
}

// The text is exactly `units` of the last of `places` decimal places.
spec fn spells_number(text: [u8], places: Int, units: Int) -> Bool {
  (whole, after_point) = text.cut('.')
  fraction = after_point else []
  fraction.size <= places
    and (every digit in whole + fraction { '0' <= digit <= '9' })
    and units == value_of_digits(whole + fraction, 10) * 10.power(places - fraction.size)
}

proof fn zeros_multiply(digits: [u8], count: Int) {
  require count >= 0
  claim value_of_digits(digits + repeated_byte('0', count), 10)
    == value_of_digits(digits, 10) * 10.power(count)

  if count > 0 { zeros_multiply(digits, count - 1) }
}
