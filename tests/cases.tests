// Draws random contracts and time cards, as plain numbers. Minutes count from a case's `origin`.

import random { Rng }
import time { Date, YearMonth }
import /core/clock { ClockTime }
import /core/deductions { Request }
import /core/employment { Employment }
import /core/helpers { hours }
import /core/leave { Leave }
import /core/payslips { Timesheet }
import /core/shifts { Shift }

const weekdays = ["monday", "tuesday", "wednesday", "thursday", "friday", "saturday", "sunday"]

// Some are parts of others, which a match that isn't exact would confuse.
const categories = ["advance", "advance_2", "damage", "visa", "visa_fee"]
const kinds_of_leave = ["annual", "sick", "sick_2", "public"]

// An allowance. `per` is its clause's last words.
pub data Grant { name: Text, amount: Int, per: Text }

// A kind of leave. Only its last step may have no days.
pub data Scale { name: Text, steps: List<Band> }
pub data Band { percent: Int, days: Int? }

// Weekdays count from 1 for Monday. Percentages are in hundredths, and 0 means that the clause is
// left out.
pub data Rules {
  hourly: Int,
  made_up_to: Int,
  workday_begins: Int?,
  daily_limit: Int,
  daily_percent: Int,
  weekly_limit: Int,
  weekly_percent: Int,
  week_start: Int,
  rest_days: List<Int>,
  rest_percent: Int,
  night_from: Int,
  night_length: Int,
  night_percent: Int,
  // A contract without this has no rate for holidays, and no leave.
  day_off: Int?,
  holiday_percent: Int,
  scales: List<Scale>,
  grants: List<Grant>,
  // Unlike the other percentages, this can be 0 in a clause.
  cap_percent: Int?,
  allowed: List<Text>,
  forbidden: List<Text>,
}

pub data Card { start: Int, end: Int? }

pub data Booking { kind: Text, days: List<Int>, used_before: Size }

// The cards are in order, and run from the month before `month` to the month after.
pub data Case {
  rules: Rules,
  month: YearMonth,
  origin: Date,
  cards: List<Card>,
  excused_days: List<Int>,
  holidays: List<Int>,
  bookings: List<Booking>,
  requests: List<Request>,
  first_day: Int? = none,
  last_day: Int? = none,
}

pub fn draw(edit rng: Rng) -> Case {
  // These have leap days, a century that has none, and days on both sides of the start of 1970.
  year = [1, 1969, 1970, 2000, 2027, 2028, 2100, 9998][rng.below(8)]
  month = YearMonth { year, month: 1 + rng.below(12) }
  origin = month.first_day().plus_days(-12) else panic("that's a date")
  rules = draw_rules(edit rng)
  Case {
    rules,
    month,
    origin,
    cards: draw_cards(edit rng),
    excused_days: List.filled_by([0, 5, 80][rng.below(3)], _ => rng.below(50)),
    holidays: List.filled_by([0, 4, 12, 60][rng.below(4)], _ => rng.below(56)),
    bookings: draw_bookings(edit rng, rules.scales),
    requests: List.filled_by(rng.below(8), _ => draw_request(edit rng)),
  }
}

// Draws a case that may have a first date, a last or both. They're in order, but may take in none
// of the month, and the cards pay them no heed.
pub fn draw_with_dates(edit rng: Rng) -> Case {
  var drawn = draw(edit rng)
  length = drawn.month.last_day().day
  match rng.below(10) {
    0 => return Case { ..drawn, last_day: 11 - rng.below(3) }
    1 => return Case { ..drawn, first_day: 12 + length + rng.below(3) }
    else => {}
  }

  day = 12 + rng.below(length)
  if rng.below(2) == 0 { drawn.first_day = rng.below(day + 1) }
  if rng.below(2) == 0 { drawn.last_day = day + rng.below(25) }
  drawn
}

// Half of the lengths are whole hours, so that limits and edges often coincide.
fn draw_length(edit rng: Rng, hours: Int) -> Int {
  if rng.below(2) == 0 { 60 * rng.below(hours) } else { rng.below(60 * hours) }
}

// Two of these often tie, or differ only in their last place.
fn draw_percent(edit rng: Rng) -> Int {
  [0, 10_000, 12_500, 12_500, 12_501, 15_000, 20_000, 10_000 + rng.below(15_000)][rng.below(8)]
}

fn draw_beginning(edit rng: Rng) -> Int? {
  match rng.below(8) {
    0 | 1 => none
    2 => [0, 1, 1439][rng.below(3)]
    else => draw_length(edit rng, 24)
  }
}

fn draw_rules(edit rng: Rng) -> Rules {
  var days: List<Int> = [1, 2, 3, 4, 5, 6, 7]
  rng.shuffle(edit days)

  cap_percent: Int? = if rng.below(5) == 0 {
    none
  } else {
    [0, 1000, 10_000, rng.below(10_000)][rng.below(4)]
  }

  var names = categories.map(name => "{name}")
  rng.shuffle(edit names)

  day_off: Int? = if rng.below(6) == 0 { none } else { max(1, draw_length(edit rng, 24)) }
  Rules {
    hourly: 1 + rng.below(5000),
    made_up_to: 60 + draw_length(edit rng, [12, 23][rng.below(2)]),
    workday_begins: draw_beginning(edit rng),
    daily_limit: draw_length(edit rng, 13),
    daily_percent: draw_percent(edit rng),
    weekly_limit: draw_length(edit rng, 60),
    weekly_percent: draw_percent(edit rng),
    week_start: 1 + rng.below(7),
    rest_days: days[..1 + rng.below(3)],
    rest_percent: draw_percent(edit rng),
    night_from: draw_length(edit rng, 24),
    night_length: 60 + draw_length(edit rng, 23),
    night_percent: draw_percent(edit rng) / 5,
    day_off,
    holiday_percent: if day_off is none { 0 } else { draw_percent(edit rng) },
    scales: if day_off is none { [] } else { draw_scales(edit rng) },
    grants: List.filled_by(rng.below(6), at => draw_grant(edit rng, "grant_{at}")),
    cap_percent,
    allowed: names[..if cap_percent is none { 0 } else { rng.below(4) }],
    forbidden: names[3..3 + rng.below(3)],
  }
}

fn draw_scales(edit rng: Rng) -> List<Scale> {
  var names = kinds_of_leave.map(name => "{name}")
  rng.shuffle(edit names)

  var scales = List<Scale>()
  for name in names[..rng.below(5)] {
    var steps = List.filled_by(1 + rng.below(4), _ => Band {
      percent: [0, 5000, 10_000, rng.below(10_001)][rng.below(4)],
      days: [1, 1 + rng.below(4), 1 + rng.below(4), 1 + rng.below(366)][rng.below(4)],
    })

    if rng.below(2) == 0 { steps[steps.size - 1].days = none }
    scales.push(Scale { name, steps })
  }

  scales
}

// No day is under two kinds, but one may be listed twice.
fn draw_bookings(edit rng: Rng, scales: [Scale]) -> List<Booking> {
  var bookings = List<Booking>()
  for at, scale in scales {
    if rng.below(5) == 0 { continue }
    days = List.filled_by(rng.below(30), _ => at + scales.size * rng.below(56 / scales.size))
    used_before = [0, rng.below(4), rng.below(8), rng.below(400)][rng.below(4)]
    bookings.push(Booking { kind: scale.name, days, used_before })
  }

  rng.shuffle(edit bookings)
  bookings
}

fn draw_grant(edit rng: Rng, name: Str) -> Grant {
  per = ["month", "day present", "month without absence"][rng.below(3)]
  Grant { name, amount: 1 + rng.below(50_000), per }
}

fn draw_request(edit rng: Rng) -> Request {
  category = categories[rng.below(categories.size)]
  Request {
    category: if rng.below(10) == 0 { category.upper_ascii() } else { category },
    amount: rng.below([1, 50_000, 50_000, 2_000_000][rng.below(4)]),
  }
}

fn draw_cards(edit rng: Rng) -> List<Card> {
  var cards = List<Card>(), now = 0
  while now < 52 * 1440 {
    start = now + draw_length(edit rng, [1, 4, 24, 50][rng.below(4)])
    now = start + max(1, draw_length(edit rng, [6, 14, 14, 14, 60][rng.below(5)]))
    cards.push(Card { start, end: if rng.below(6) == 0 { none } else { now } })
  }

  cards
}

fn dinars(fils: Int) -> Text { "{fils / 1000}.{(fils % 1000).zero_pad(3)}" }

fn percentage(hundredths: Int) -> Text {
  "{hundredths / 100}.{(hundredths % 100).zero_pad(2)}".without_trailing_zeros() + "%"
}

// The clauses are named after what they pay for.
pub fn Rules.contract_text(self) -> Text {
  first_day = weekdays[@week_start - 1]
  rest_days = @rest_days.map(day => weekdays[day - 1]).join(", ")
  night_until = hours((@night_from + @night_length) % 1440)
  var text = "1: wages are in KWD with 3 decimals\n"
  text.add("ordinary: pay {dinars(@hourly)} an hour\n")
  text.add("estimate: a missing clock-out makes the day up to {hours(@made_up_to)}\n")
  if @workday_begins is some(begins) {
    text.add("workday: the workday begins at {hours(begins)}\n")
  }

  for (rule, percent) in [
    ("daily_overtime: overtime after {hours(@daily_limit)} a day pays", @daily_percent),
    (
      "weekly_overtime: overtime after {hours(@weekly_limit)} a week from {first_day} pays",
      @weekly_percent,
    ),
    ("rest_day: rest day {rest_days} pays", @rest_percent),
    ("holiday: work on a public holiday pays", @holiday_percent),
    ("night: night from {hours(@night_from)} to {night_until} adds", @night_percent),
  ] {
    if percent > 0 { text.add("{rule} {percentage(percent)}\n") }
  }

  if @day_off is some(length) { text.add("day_off: a day off counts as {hours(length)}\n") }
  for scale in @scales {
    steps = scale.steps.map(
      step => percentage(step.percent) + (step.days.map(days => " for {days} days") else "")
    )

    text.add("{scale.name}: leave {scale.name} pays {steps.join(" then ")}\n")
  }

  for grant in @grants {
    text.add("{grant.name}: allowance {grant.name} is {dinars(grant.amount)} a {grant.per}\n")
  }

  if @cap_percent is some(percent) {
    text.add("cap: deductions take at most {percentage(percent)} of gross pay\n")
  }

  if not @allowed.is_empty() { text.add("may: may deduct {@allowed.join(", ")}\n") }
  for name in @forbidden { text.add("no_{name}: never deduct {name}\n") }
  text
}

pub fn Case.date_of(self, minute: Int) -> Date {
  @origin.plus_days(minute / 1440) else panic("that's a date")
}

// The workday that's dated `origin` is 0.
pub fn Rules.workday_of(self, minute: Int) -> Int {
  (minute - (@workday_begins else 0)).floor_div(1440)
}

// Returns the month that has the minute's workday.
pub fn Case.month_of(self, minute: Int) -> YearMonth {
  @date_of(@rules.workday_of(minute) * 1440).year_month()
}

pub fn Case.time_of(self, minute: Int) -> ClockTime {
  ClockTime { date: @date_of(minute), hour: minute % 1440 / 60, minute: minute % 60 }
}

pub fn Case.minute_of(self, at: ClockTime) -> Int {
  time.days_between(@origin, at.date) * 1440 + at.hour * 60 + at.minute
}

// Returns the month's timesheet with all of the cards, in a random order.
pub fn Case.timesheet(self, edit rng: Rng) -> Timesheet {
  var worked = @cards.map(card => Shift {
    clock_in: @time_of(card.start),
    clock_out: card.end.map(end => @time_of(end)),
  })

  rng.shuffle(edit worked)
  Timesheet {
    month: @month,
    complete_from: @origin,
    shifts: worked,
    excused: @excused_days.map(day => @date_of(day * 1440)),
    deductions: @requests,
    holidays: @holidays.map(day => @date_of(day * 1440)),
    leave: @bookings.map(booking => Leave {
      kind: booking.kind,
      dates: booking.days.map(day => @date_of(day * 1440)),
      used_before: booking.used_before,
    }),
    employment: Employment {
      first_date: @first_day.map(day => @date_of(day * 1440)),
      last_date: @last_day.map(day => @date_of(day * 1440)),
    },
  }
}
