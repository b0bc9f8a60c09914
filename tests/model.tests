// Compares payslips with a slow model that goes one minute at a time. The model shares no code with
// the library, and counts minutes from `origin` in its own way.

import random { Rng }
import time { Date, YearMonth }
import /core/clock { ClockTime }
import /core/payslips { Timesheet }
import /core/shifts { Shift }
import /wages

const origin = Date { year: 2026, month: 12, day: 20 }
const january = YearMonth { year: 2027, month: 1 }
const weekdays = ["monday", "tuesday", "wednesday", "thursday", "friday", "saturday", "sunday"]

// Weekdays count from 1 for Monday. A percentage of 0 means that the clause is left out.
data Rules {
  hourly: Int,
  made_up_to: Int,
  daily_limit: Int,
  daily_percent: Int,
  weekly_limit: Int,
  weekly_percent: Int,
  week_start: Int,
  rest_day: Int,
  rest_percent: Int,
  night_from: Int,
  night_length: Int,
  night_percent: Int,
}

data Card { start: Int, end: Int? }
data Label { minute: Int, category: Text, is_night: Bool, is_estimated: Bool }

// Half of the lengths are whole hours, so that limits and edges often coincide.
fn draw_length(edit rng: Rng, hours: Int) -> Int {
  if rng.below(2) == 0 { 60 * rng.below(hours) } else { rng.below(60 * hours) }
}

fn draw_percent(edit rng: Rng) -> Int { [0, 100, 125, 125, 150, 200][rng.below(6)] }

fn draw_rules(edit rng: Rng) -> Rules {
  Rules {
    hourly: 1 + rng.below(5000),
    made_up_to: 60 + draw_length(edit rng, 12),
    daily_limit: draw_length(edit rng, 13),
    daily_percent: draw_percent(edit rng),
    weekly_limit: draw_length(edit rng, 60),
    weekly_percent: draw_percent(edit rng),
    week_start: 1 + rng.below(7),
    rest_day: 1 + rng.below(7),
    rest_percent: draw_percent(edit rng),
    night_from: draw_length(edit rng, 24),
    night_length: 60 + draw_length(edit rng, 23),
    night_percent: draw_percent(edit rng) / 5,
  }
}

// The cards run from the December before to the February after.
fn draw_cards(edit rng: Rng) -> List<Card> {
  var cards = List<Card>(), now = 0
  while now < 46 * 1440 {
    start = now + draw_length(edit rng, [1, 4, 24, 50][rng.below(4)])
    now = start + max(1, draw_length(edit rng, [6, 14, 14, 14, 60][rng.below(5)]))
    cards.push(Card { start, end: if rng.below(6) == 0 { none } else { now } })
  }

  cards
}

fn hours(minutes: Int) -> Text { "{minutes / 60}:{(minutes % 60).zero_pad(2)}" }

fn contract_text(rules: Rules) -> Text {
  first_day = weekdays[rules.week_start - 1]
  night_until = hours((rules.night_from + rules.night_length) % 1440)
  var text = "1: wages are in KWD with 3 decimals\n"
  text.add("ordinary: pay {rules.hourly / 1000}.{(rules.hourly % 1000).zero_pad(3)} an hour\n")
  text.add("3: a missing clock-out makes the day up to {hours(rules.made_up_to)}\n")
  for (rule, percent) in [
    ("daily_overtime: overtime after {hours(rules.daily_limit)} a day pays", rules.daily_percent),
    (
      "weekly_overtime: overtime after {hours(rules.weekly_limit)} a week from {first_day} pays",
      rules.weekly_percent,
    ),
    ("rest_day: rest day {weekdays[rules.rest_day - 1]} pays", rules.rest_percent),
    ("night: night from {hours(rules.night_from)} to {night_until} adds", rules.night_percent),
  ] {
    if percent > 0 { text.add("{rule} {percent}%\n") }
  }

  text
}

fn date_of(minute: Int) -> Date { origin.plus_days(minute / 1440) else panic("that's a date") }

fn time_of(minute: Int) -> ClockTime {
  ClockTime { date: date_of(minute), hour: minute % 1440 / 60, minute: minute % 60 }
}

fn minute_of(at: ClockTime) -> Int {
  time.days_between(origin, at.date) * 1440 + at.hour * 60 + at.minute
}

// Returns each card's end, with the missing ones filled in.
fn model_ends(rules: Rules, cards: [Card]) -> List<Int> {
  var ends = cards.map(card => card.end else card.start)
  for at, card in cards {
    if card.end is not none { continue }
    var in_day = 0
    for other, each_card in cards {
      if each_card.start / 1440 == card.start / 1440 { in_day += ends[other] - each_card.start }
    }

    while in_day < rules.made_up_to and cards.get(at + 1)?.start != ends[at] {
      ends[at] += 1
      in_day += 1
    }
  }

  ends
}

fn model_labels(rules: Rules, cards: [Card]) -> List<Label> {
  ends = model_ends(rules, cards)
  var labels = List<Label>(), in_week = 0
  for day in 0..60 {
    date = date_of(day * 1440)
    if date.weekday() == rules.week_start { in_week = 0 }
    var in_day = 0
    for at, card in cards {
      if card.start / 1440 != day { continue }
      for minute in card.start..ends[at] {
        rest = if date_of(minute).weekday() == rules.rest_day { rules.rest_percent } else { 0 }
        daily = if in_day >= rules.daily_limit { rules.daily_percent } else { 0 }
        weekly = if in_week >= rules.weekly_limit { rules.weekly_percent } else { 0 }
        best = max(rest, max(daily, weekly))
        category = if best == 0 {
          "ordinary"
        } else if best == rest {
          "rest_day"
        } else if best == daily {
          "daily_overtime"
        } else {
          "weekly_overtime"
        }

        in_day += 1
        if best == 0 { in_week += 1 }
        if date.year_month() != january { continue }

        into_night = (minute + 1440 - rules.night_from) % 1440
        is_night = rules.night_percent > 0 and into_night < rules.night_length
        labels.push(Label { minute, category, is_night, is_estimated: card.end is none })
      }
    }
  }

  labels
}

// Returns each line's clause and amount. The clauses are named after what they pay for.
fn model_lines(rules: Rules, labels: [Label]) -> List<(Text, Int)> {
  var lines = List<(Text, Int)>()
  for (name, percent) in [
    ("ordinary", 100),
    ("daily_overtime", rules.daily_percent),
    ("weekly_overtime", rules.weekly_percent),
    ("rest_day", rules.rest_percent),
    ("night", rules.night_percent),
  ] {
    minutes = labels.count(one => one.category == name or (name == "night" and one.is_night))
    if minutes > 0 {
      lines.push((name, (minutes * rules.hourly * percent + 3000) / 6000))
    }
  }

  lines
}

test "a payslip agrees with the model, minute by minute" (seed: u64) {
  set_time_limit(120s)
  var rng = random.new(seed)
  rules = draw_rules(edit rng)
  cards = draw_cards(edit rng)

  var worked =
    cards.map(card => Shift { clock_in: time_of(card.start), clock_out: card.end.map(time_of) })
  rng.shuffle(edit worked)
  sheet = Timesheet { month: january, complete_from: origin, shifts: worked }
  slip = wages.compile(contract_text(rules)).payslip(sheet)

  expected = model_labels(rules, cards)
  var done = 0
  for stretch in slip.stretches {
    expect stretch.minutes == minute_of(stretch.end) - minute_of(stretch.start)
    for minute in minute_of(stretch.start)..minute_of(stretch.end) {
      (is_night, is_estimated) = (stretch.is_night, stretch.is_estimated)
      expect expected.get(done)
        == Label { minute, category: stretch.category.name, is_night, is_estimated }
      done += 1
    }
  }

  expect done == expected.size
  lines = model_lines(rules, expected)
  expect slip.earnings.map(line => (line.clause.reference, Int(line.amount))) == lines
  expect slip.gross == lines.sum(line => line.1)
}
