// Prices a month's stretches and allowances. Each line holds all that's needed to work its amount
// out again.

import ./attendance { Attendance }
import ./stretches { Category, Stretch }
import ./terms { Allowance, Per, Clause, Money, Percent, Rate, Terms }

// Some minutes at a percentage of the hourly pay.
pub data PaidTime { minutes: Size, hourly_pay: Money, percent: Percent }

// What a line pays for.
pub type Basis =
  | base(category: Category, time: PaidTime)
  | night_premium(time: PaidTime)
  | allowance(name: Text, per: Per, times: Size, rate: Money)

// One line of pay.
pub data Earning { basis: Basis, amount: Money, clause: Clause }

// The pay doesn't fit in 64 bits.
pub data TooLarge {}

TooLarge is Shown {
  fn text(self) -> Text { "the pay is too large to work out" }
}

// Returns a line for each category that was worked, and then one for the night premium.
pub fn for_time(terms: Terms, worked: [Stretch]) -> List<Earning> {
  var lines = List<Earning>()
  for category in Category.all {
    if base_line(terms, worked, category) is some(line) { lines.push(line) }
  }

  if night_line(terms, worked) is some(line) { lines.push(line) }
  lines
}

fn base_line(terms: Terms, worked: [Stretch], category: Category) -> Earning? {
  minutes = worked.sum(stretch => if stretch.category == category { stretch.minutes } else { 0 })
  if minutes == 0 { return none }

  rate = stretches.base_rate(terms, category) else panic("only a clause gives a category")
  time = PaidTime { minutes, hourly_pay: terms.hourly.amount, percent: rate.percent }
  Earning { basis: :base(category, time), amount: price(time), clause: rate.clause }
}

fn night_line(terms: Terms, worked: [Stretch]) -> Earning? {
  rate = (try terms.night).rate
  minutes = worked.sum(stretch => if stretch.is_night { stretch.minutes } else { 0 })
  if minutes == 0 { return none }

  time = PaidTime { minutes, hourly_pay: terms.hourly.amount, percent: rate.percent }
  Earning { basis: :night_premium(time), amount: price(time), clause: rate.clause }
}

// A line is rounded once, so the way that its minutes were divided up can't change the pay.
fn price(time: PaidTime) -> Money {
  weighted_minutes = time.minutes.checked_mul(time.percent.units) else fail TooLarge {}
  time.hourly_pay.mul_div(weighted_minutes, 60 * terms.whole_in_units, :half_up)
    else fail TooLarge {}
}

// An allowance that wasn't earned still gets a line, so that the worker can see its clause.
pub fn for_allowance(allowance: Allowance, days: Attendance) -> Earning {
  times = match allowance.per {
    :month => 1
    :day_present => days.present.size
    :month_without_absence => if days.absent.is_empty() { 1 } else { 0 }
  }

  Earning {
    basis: :allowance(allowance.name, allowance.per, times, allowance.amount),
    amount: allowance.amount.checked_mul(times) else fail TooLarge {},
    clause: allowance.clause,
  }
}

pub fn total(lines: [Earning]) -> Money {
  var sum: Money = 0
  for line in lines { sum = sum.checked_add(line.amount) else fail TooLarge {} }
  sum
}
