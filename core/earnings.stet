// Prices a month's stretches, days off and allowances. Each line holds all that's needed to work
// its amount out again.

import ./attendance { Attendance }
import ./clock
import ./stretches { Category, Stretch }
import ./terms { Allowance, Per, Clause, Money, Percent, Rate, Terms }
import ./time_off { DayOff, TimeOff }

// Some minutes at a percentage of the hourly pay.
pub data PaidTime { minutes: Size, hourly_pay: Money, percent: Percent }

// What a line pays for.
pub type Basis =
  | base(category: Category, time: PaidTime)
  | night_premium(time: PaidTime)
  | allowance(name: Text, per: Per, times: Size, rate: Money)
  | time_off(kind: TimeOff, time: PaidTime)

// One line of pay.
pub data Earning { basis: Basis, amount: Money, clause: Clause }

// The pay doesn't fit in 64 bits.
pub data TooLarge {}

TooLarge is Shown {
  fn text(self) -> Text { "the pay is too large to work out" }
}

// The lines pay each stretch's minutes once under its own category, and once more if it's at night.
pub spec fn pay_for(lines: [Earning], worked: [Stretch]) -> Bool {
  (every category: Category {
    lines.sum(line => base_minutes(line, category)) == minutes_under(worked, category)
  })
    and lines.sum(night_minutes)
      == worked.sum(stretch => if stretch.is_night { stretch.minutes } else { 0 })
}

spec fn minutes_under(worked: [Stretch], category: Category) -> Int {
  worked.sum(stretch => if stretch.category == category { stretch.minutes } else { 0 })
}

spec fn base_minutes(line: Earning, category: Category) -> Int {
  if line.basis is :base(paid, time) and paid == category { time.minutes } else { 0 }
}

spec fn night_minutes(line: Earning) -> Int {
  if line.basis is :night_premium(time) { time.minutes } else { 0 }
}

// Holidays off have one line, and so does each step that's used. It has just those days' minutes.
pub spec fn pay_for_days_off(lines: [Earning], days: [DayOff]) -> Bool {
  (every line in lines { has_its_days(line, days) }) and every kind: TimeOff {
    lines_for(lines, kind) == if days.any(day => day.kind == kind) { 1 } else { 0 }
  }
}

spec fn lines_for(lines: [Earning], kind: TimeOff) -> Int {
  lines.count(line => line.basis is :time_off(paid, _) and paid == kind)
}

spec fn has_its_days(line: Earning, days: [DayOff]) -> Bool {
  line.basis is not :time_off(kind, time)
    or time.minutes == days.sum(day => if day.kind == kind { day.minutes } else { 0 })
}

// The amount is what the line's own numbers come to.
pub spec fn adds_up(line: Earning) -> Bool {
  match line.basis {
    :base(_, time) | :night_premium(time) | :time_off(_, time) => line.amount == worth_of(time)
    :allowance(_, _, times, rate) => line.amount == times * rate
  }
}

// An hour is 60 minutes, and 100% is 10,000 of a percentage's units. Adding half of the divisor
// rounds to the nearest unit of money, with a half going up.
spec fn worth_of(time: PaidTime) -> Int {
  divisor = 60 * 10_000
  (time.minutes * time.percent.units * time.hourly_pay + divisor / 2) / divisor
}

// The line's rate is the contract's for what it pays, and its clause is the one that gives that
// rate.
pub spec fn follows_contract(line: Earning, terms: Terms) -> Bool {
  match line.basis {
    :base(category, time) => time.hourly_pay == terms.hourly.amount and match category {
      :ordinary => time.percent == 100 and line.clause == terms.hourly.clause
      :daily_overtime => terms.daily?.rate == Rate { percent: time.percent, clause: line.clause }
      :weekly_overtime => terms.weekly?.rate == Rate { percent: time.percent, clause: line.clause }
      :rest_day => terms.rest?.rate == Rate { percent: time.percent, clause: line.clause }
      :holiday => terms.holiday == Rate { percent: time.percent, clause: line.clause }
    }
    :night_premium(time) => time.hourly_pay == terms.hourly.amount
      and terms.night?.rate == Rate { percent: time.percent, clause: line.clause }
    :time_off(kind, time) => time.hourly_pay == terms.hourly.amount
      and time_off.is_rate_of(terms, kind, Rate { percent: time.percent, clause: line.clause })
    :allowance(name, per, _, rate) =>
      terms.allowances.has(Allowance { name, amount: rate, per, clause: line.clause })
  }
}

// Each of the contract's allowances has one line, in the contract's order, and there are no others.
pub spec fn grant_allowances(
  lines: [Earning],
  allowances: [Allowance],
  days: Attendance,
  dates_overlap_month: Bool,
) -> Bool {
  granted = lines.filter(line => line.basis is :allowance(_, _, _, _))
  granted.size == allowances.size and every at, allowance in allowances {
    grants(granted[at], allowance, days, dates_overlap_month)
  }
}

spec fn grants(
  line: Earning,
  allowance: Allowance,
  days: Attendance,
  dates_overlap_month: Bool,
) -> Bool {
  line.basis is :allowance(name, per, times, rate)
    and allowance == Allowance { name, amount: rate, per, clause: line.clause }
    and match per {
      :month => times == if dates_overlap_month { 1 } else { 0 }
      :day_present => times == days.present.size
      :month_without_absence => times
        == if dates_overlap_month and days.absent.size == 0 { 1 } else { 0 }
    }
}

// Within these bounds, which are far beyond any real contract, no month's pay is too large.
pub spec fn is_modest(terms: Terms) -> Bool {
  terms.hourly.amount <= 1_000_000_000
    and terms.allowances.sum(allowance => allowance.amount) <= 1_000_000_000_000_000
    and is_modest_rate(terms.daily?.rate)
    and is_modest_rate(terms.weekly?.rate)
    and is_modest_rate(terms.rest?.rate)
    and is_modest_rate(terms.holiday)
    and is_modest_rate(terms.night?.rate)
}

spec fn is_modest_rate(rate: Rate?) -> Bool { rate is not some(given) or given.percent <= 1000 }

// Under a modest contract, not even every minute of the calendar comes to more than this.
const most_for_time = 1_000_000_000_000_000_000

// Nor does a whole month off come to more than this.
const most_for_days_off = 31 * 24 * 1_000_000_000

// Work has at most a line for each category, and one more for the night premium.
const most_for_work = (Category.all.size + 1) * most_for_time

// Returns the lines for work, then for time off, and then the allowances. `dates_overlap_month`
// is about the worker's first and last dates.
pub fn itemize(
  terms: Terms,
  worked: [Stretch],
  days_off: [DayOff],
  days: Attendance,
  dates_overlap_month: Bool,
) -> List<Earning> {
  proved require stretches.are_apart(worked) and days.present.size <= 31
  proved require every stretch in worked { stretches.has_clauses(terms, stretch) }
  proved require days_off.size <= 31
  proved require every day in days_off { time_off.has_clause(terms, day.kind) }
  claim never panics

  // Work and time off come to at most 7 * 10^18, which leaves room for 31 days of every allowance.
  claim if is_modest(terms) {
    succeeds and result.sum(line => line.amount) <= Int.max_value()
  }

  claim if succeeds { pay_for(result, worked) }
  claim if succeeds { pay_for_days_off(result, days_off) }
  claim if succeeds {
    grant_allowances(result, terms.allowances, days, dates_overlap_month)
  }

  claim if succeeds {
    every line in result { adds_up(line) and follows_contract(line, terms) }
  }

  var lines = work_lines(terms, worked)
  lines.append(time_off_lines(terms, days_off))
  lines.append(allowance_lines(terms, days, dates_overlap_month))
  lines
}

// Returns a line for each category that was worked, and then the night premium.
fn work_lines(terms: Terms, worked: [Stretch]) -> List<Earning> {
  proved require stretches.are_apart(worked)
  proved require every stretch in worked { stretches.has_clauses(terms, stretch) }
  claim never panics
  claim if is_modest(terms) {
    succeeds and result.sum(line => line.amount) <= most_for_work
  }

  claim if succeeds { pay_for(result, worked) and pay_for_days_off(result, []) }
  claim if succeeds {
    every line in result {
      (line.basis is :base(_, _) | :night_premium(_))
        and adds_up(line)
        and follows_contract(line, terms)
    }
  }

  proof stretches.fit_in_the_calendar(worked)

  var lines = List<Earning>()
  for at, category in Category.all {
    invariant every line in lines { adds_up(line) and follows_contract(line, terms) }
    invariant lines.sum(night_minutes) == 0
    invariant every line in lines { line.basis is :base(_, _) }
    invariant if is_modest(terms) { lines.sum(line => line.amount) <= at * most_for_time }
    invariant every other: Category {
      lines.sum(line => base_minutes(line, other))
        == if Int(other) < at { minutes_under(worked, other) } else { 0 }
    }

    prove every done in 0..=worked.size {
      minutes_under(worked[..done], category) <= worked.sum(stretch => stretch.minutes)
    }

    if base_line(terms, worked, category) is some(line) { lines.push(line) }
  }

  if night_line(terms, worked) is some(line) { lines.push(line) }
  lines
}

fn base_line(terms: Terms, worked: [Stretch], category: Category) -> Earning? {
  minutes = worked.sum(stretch => if stretch.category == category { stretch.minutes } else { 0 })
  if minutes == 0 { return none }

  rate = stretches.base_rate(terms, category) else panic("only a clause gives a category")
  timed_line(terms, minutes, rate, time => :base(category, time))
}

fn night_line(terms: Terms, worked: [Stretch]) -> Earning? {
  proved require worked.sum(stretch => stretch.minutes) <= clock.calendar_minutes
  proved require every stretch in worked { stretches.has_clauses(terms, stretch) }
  claim never panics

  prove every done in 0..=worked.size {
    worked[..done].sum(stretch => if stretch.is_night { stretch.minutes } else { 0 })
      <= worked.sum(stretch => stretch.minutes)
  }

  minutes = worked.sum(stretch => if stretch.is_night { stretch.minutes } else { 0 })
  if minutes == 0 { return none }

  rate = terms.night?.rate else panic("only a clause makes a stretch night")
  timed_line(terms, minutes, rate, time => :night_premium(time))
}

// Returns a line for the holidays, and then one for each step that was used, in the contract's
// order.
fn time_off_lines(terms: Terms, days: [DayOff]) -> List<Earning> {
  proved require days.size <= 31 and every day in days { time_off.has_clause(terms, day.kind) }
  claim never panics
  claim if is_modest(terms) {
    succeeds and result.sum(line => line.amount) <= most_for_time
  }

  claim if succeeds { pay_for_days_off(result, days) and pay_for(result, []) }
  claim if succeeds {
    every line in result {
      line.basis is :time_off(_, _) and adds_up(line) and follows_contract(line, terms)
    }
  }

  var kinds = List<TimeOff>()
  for at, day in days {
    invariant kinds.size <= at and every kind in kinds { time_off.has_clause(terms, kind) }
    invariant every kind: TimeOff {
      kinds.count_of(kind) == if days[..at].any(one => one.kind == kind) { 1 } else { 0 }
    }

    kinds.push_unique(day.kind)
  }

  kinds.sort_by(kind => time_off.place_of(terms, kind))

  var lines = List<Earning>()
  for at, kind in kinds {
    invariant if is_modest(terms) { lines.sum(line => line.amount) <= at * most_for_days_off }
    invariant every line in lines { has_its_days(line, days) }
    invariant every other: TimeOff { lines_for(lines, other) == kinds[..at].count_of(other) }

    lines.push(time_off_line(terms, days, kind))
  }

  lines
}

fn time_off_line(terms: Terms, days: [DayOff], kind: TimeOff) -> Earning {
  proved require days.size <= 31 and time_off.has_clause(terms, kind)
  claim never panics
  claim if is_modest(terms) { succeeds and result.amount <= most_for_days_off }
  claim if succeeds {
    result.basis is :time_off(paid, _)
      and paid == kind
      and has_its_days(result, days)
      and adds_up(result)
      and follows_contract(result, terms)
  }

  minutes = days.sum(day => if day.kind == kind { day.minutes } else { 0 })
  rate = time_off.rate_of(terms, kind)
  timed_line(terms, minutes, rate, time => :time_off(kind, time))
}

// Prices some minutes at a rate. `basis_of` says what they're paid for.
fn timed_line(
  terms: Terms,
  minutes: Size,
  take rate: Rate,
  basis_of: fn(PaidTime) -> Basis,
) -> Earning {
  time = PaidTime { minutes, hourly_pay: terms.hourly.amount, percent: rate.percent }
  Earning { basis: basis_of(time), amount: price(time), clause: rate.clause }
}

// A line is rounded once, so the way that its minutes were divided up can't change the pay.
fn price(time: PaidTime) -> Money {
  claim if time.minutes <= clock.calendar_minutes
      and time.percent <= 1000
      and time.hourly_pay <= 1_000_000_000 {
    succeeds and result <= most_for_time
  }

  claim if succeeds { result == worth_of(time) }

  weighted_minutes = time.minutes.checked_mul(time.percent.units) else fail TooLarge {}
  time.hourly_pay.mul_div(weighted_minutes, 60 * terms.whole_in_units, :half_up)
    else fail TooLarge {}
}

fn allowance_lines(terms: Terms, days: Attendance, dates_overlap_month: Bool) -> List<Earning> {
  proved require days.present.size <= 31

  // No allowance is paid more than once a day.
  spec most = 31 * terms.allowances.sum(allowance => allowance.amount)

  claim if most <= Int.max_value() { succeeds and result.sum(line => line.amount) <= most }
  claim if succeeds {
    grant_allowances(result, terms.allowances, days, dates_overlap_month)
  }

  claim if succeeds { pay_for(result, []) and pay_for_days_off(result, []) }
  claim if succeeds {
    every line in result { adds_up(line) and follows_contract(line, terms) }
  }

  terms.allowances.map(allowance => allowance_line(allowance, days, dates_overlap_month))
}

// An allowance that wasn't earned still gets a line, so that the worker can see its clause.
fn allowance_line(allowance: Allowance, days: Attendance, dates_overlap_month: Bool) -> Earning {
  claim if days.present.size <= 31 and 31 * allowance.amount <= Int.max_value() {
    succeeds and result.amount <= 31 * allowance.amount
  }

  times = match allowance.per {
    :month => if dates_overlap_month { 1 } else { 0 }
    :day_present => days.present.size
    :month_without_absence => if dates_overlap_month and days.absent.is_empty() { 1 } else { 0 }
  }

  Earning {
    basis: :allowance(allowance.name, allowance.per, times, allowance.amount),
    amount: allowance.amount.checked_mul(times) else fail TooLarge {},
    clause: allowance.clause,
  }
}

pub fn total(lines: [Earning]) -> Money {
  claim succeeds == (lines.sum(line => line.amount) <= Int.max_value())
  claim if succeeds { result == lines.sum(line => line.amount) }

  var sum: Money = 0
  for line in lines { sum = sum.checked_add(line.amount) else fail TooLarge {} }
  sum
}
