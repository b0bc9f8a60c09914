// Compares payslips with a slow model that goes one minute at a time. The model shares no code with
// the library, and counts minutes in its own way.

import random
import time { Date }
import /core/flags { Flag }
import /wages
import ./cases { Card, Case, Rules }

data Label { minute: Int, workday: Date, category: Text, is_night: Bool, is_estimated: Bool }

// Returns each card's end, with the missing ones filled in.
fn model_ends(rules: Rules, cards: [Card]) -> List<Int> {
  var ends = cards.map(card => card.end else card.start)
  for at, card in cards {
    if card.end is not none { continue }
    var in_day = 0
    for other, each_card in cards {
      if rules.workday_of(each_card.start) == rules.workday_of(card.start) {
        in_day += ends[other] - each_card.start
      }
    }

    while in_day < rules.made_up_to and cards.get(at + 1)?.start != ends[at] {
      ends[at] += 1
      in_day += 1
    }
  }

  ends
}

fn model_labels(drawn: Case) -> List<Label> {
  (rules, cards) = (drawn.rules, drawn.cards)
  ends = model_ends(rules, cards)
  var labels = List<Label>(), in_week = 0
  for day in -1..60 {
    date = drawn.date_of(day * 1440)
    if date.weekday() == rules.week_start { in_week = 0 }
    var in_day = 0
    for at, card in cards {
      if rules.workday_of(card.start) != day { continue }
      for minute in card.start..ends[at] {
        is_rest = rules.rest_days.has(drawn.date_of(minute).weekday())
        rest = if is_rest { rules.rest_percent } else { 0 }
        daily = if in_day >= rules.daily_limit { rules.daily_percent } else { 0 }
        weekly = if in_week >= rules.weekly_limit { rules.weekly_percent } else { 0 }
        holiday = if drawn.holidays.has(minute / 1440) { rules.holiday_percent } else { 0 }
        best = max(max(holiday, rest), max(daily, weekly))
        category = if best == 0 {
          "ordinary"
        } else if best == holiday {
          "holiday"
        } else if best == rest {
          "rest_day"
        } else if best == daily {
          "daily_overtime"
        } else {
          "weekly_overtime"
        }

        in_day += 1
        if best == 0 { in_week += 1 }
        if date.year_month() != drawn.month { continue }

        into_night = (minute + 1440 - rules.night_from) % 1440
        is_night = rules.night_percent > 0 and into_night < rules.night_length
        labels.push(Label {
          minute,
          workday: date,
          category,
          is_night,
          is_estimated: card.end is none,
        })
      }
    }
  }

  labels
}

// Returns each line's clause and amount.
fn model_lines(rules: Rules, labels: [Label]) -> List<(Text, Int)> {
  var lines = List<(Text, Int)>()
  for (name, percent) in [
    ("ordinary", 10_000),
    ("daily_overtime", rules.daily_percent),
    ("weekly_overtime", rules.weekly_percent),
    ("rest_day", rules.rest_percent),
    ("holiday", rules.holiday_percent),
    ("night", rules.night_percent),
  ] {
    minutes = labels.count(one => one.category == name or (name == "night" and one.is_night))
    if minutes > 0 {
      lines.push((name, (minutes * rules.hourly * percent + 300_000) / 600_000))
    }
  }

  lines
}

fn is_outside_dates(drawn: Case, day: Int) -> Bool {
  (drawn.first_day is some(first) and day < first) or (drawn.last_day is some(last) and day > last)
}

// A day off. A holiday's kind is "day_off", as its clause is.
data Off { date: Date, kind: Text, step: Int, minutes: Int, percent: Int }

// Returns the days off, and each booking's days used by the end of the month.
fn model_days_off(drawn: Case, labels: [Label]) -> (List<Off>, Map<Text, Int>) {
  rules = drawn.rules
  var days = List<Off>(), used = Map.of(drawn.bookings, one => (one.kind, Int(one.used_before)))
  for day in 0..60 {
    date = drawn.date_of(day * 1440)
    is_rest = rules.rest_percent > 0 and rules.rest_days.has(date.weekday())
    minutes = (rules.day_off else 0) - labels.count(one => one.workday == date)
    if date.year_month() != drawn.month or is_rest or minutes <= 0 { continue }
    if is_outside_dates(drawn, day) { continue }

    if rules.holiday_percent > 0 and drawn.holidays.has(day) {
      days.push(Off { date, kind: "day_off", step: 0, minutes, percent: 10_000 })
      continue
    }

    for scale in rules.scales {
      if not drawn.bookings.any(one => one.kind == scale.name and one.days.has(day)) { continue }

      // This has the step of each day that's ever taken, as far as a case can reach.
      var by_day = List<Int>()
      for at, step in scale.steps { by_day.grow_by(step.days else 500, at) }
      by_day.grow_by(500, scale.steps.size)

      edit gone = used.get(scale.name) else panic("it's booked")
      step = by_day[gone]
      percent = scale.steps.get(step)?.percent else 0
      days.push(Off { date, kind: scale.name, step, minutes, percent })
      gone += 1
    }
  }

  (days, used)
}

fn model_time_off_lines(rules: Rules, days: [Off]) -> List<(Text, Int)> {
  var lines = List<(Text, Int)>()
  for kind in ["day_off"] + rules.scales.map(scale => scale.name) {
    for step in 0..=4 {
      taken = days.filter(day => day.kind == kind and day.step == step)
      weighted = taken.sum(day => day.minutes * day.percent)
      if taken.size > 0 {
        lines.push((kind, (weighted * rules.hourly + 300_000) / 600_000))
      }
    }
  }

  lines
}

// Returns the days present, and the days absent.
fn model_attendance(drawn: Case) -> (List<Date>, List<Date>) {
  var days_with_work = Set<Int>()
  for at, card in drawn.cards {
    end = card.end else (card.start + drawn.rules.made_up_to)
    for minute in card.start..end {
      if drawn.cards.get(at + 1)?.start == minute { break }
      days_with_work.add(drawn.rules.workday_of(minute))
    }
  }

  var present = List<Date>(), absent = List<Date>()
  for day in 0..60 {
    date = drawn.date_of(day * 1440)
    if date.year_month() != drawn.month { continue }

    is_rest = drawn.rules.rest_percent > 0 and drawn.rules.rest_days.has(date.weekday())
    is_listed = drawn.excused_days.has(day)
      or drawn.holidays.has(day)
      or drawn.bookings.any(booking => booking.days.has(day))

    if drawn.cards.any(card => drawn.rules.workday_of(card.start) == day) {
      present.push(date)
    } else if not (is_rest
        or is_listed
        or days_with_work.has(day)
        or is_outside_dates(drawn, day)) {
      absent.push(date)
    }
  }

  (present, absent)
}

fn model_allowances(drawn: Case) -> List<(Text, Int)> {
  var days_employed = 0
  for day in 0..60 {
    is_in_month = drawn.date_of(day * 1440).year_month() == drawn.month
    if is_in_month and not is_outside_dates(drawn, day) { days_employed += 1 }
  }

  (present, absent) = model_attendance(drawn)
  drawn.rules.grants.map(
    grant => (
      grant.name,
      match grant.per {
        "day present" => grant.amount * present.size
        _ if days_employed == 0 => 0
        "month without absence" if absent.size > 0 => 0
        else => grant.amount
      },
    )
  )
}

fn model_flags(drawn: Case) -> List<Text> {
  (rules, ends) = (drawn.rules, model_ends(drawn.rules, drawn.cards))
  first = time.days_between(drawn.origin, drawn.month.first_day())
  var week = first
  while rules.weekly_percent > 0 and drawn.date_of(week * 1440).weekday() != rules.week_start {
    week -= 1
  }

  var flags = List<Text>()
  for at, card in drawn.cards {
    began_earlier = rules.workday_of(card.start) < min(week, first - 1)
    if began_earlier and rules.workday_of(ends[at] - 1) < first { continue }
    if drawn.month_of(card.start) > drawn.month { continue }

    minutes = ends[at] - card.start
    if card.end is none { flags.push("{card.start} is missing, {minutes} by estimate") }
    if minutes > 1440 { flags.push("{card.start} is long, {minutes}") }

    is_paid = drawn.month_of(card.start) == drawn.month
    if is_paid and is_outside_dates(drawn, rules.workday_of(card.start)) {
      flags.push("{card.start} is outside")
    }
  }

  flags
}

fn describe(drawn: Case, flag: Flag) -> Text {
  match flag {
    :missing_clock_out(at, minutes, clause) =>
      "{drawn.minute_of(at)} is missing, {minutes} by {clause.reference}"
    :longer_than_a_day(at, minutes) => "{drawn.minute_of(at)} is long, {minutes}"
    :outside_employment(at) => "{drawn.minute_of(at)} is outside"
  }
}

// Returns what's taken for each request, with its ruling and clause.
fn model_deductions(drawn: Case, cap: Int) -> List<(Int, Text)> {
  var lines = List<(Int, Text)>(), asked = 0
  for request in drawn.requests {
    if drawn.rules.forbidden.has(request.category) {
      lines.push((0, "forbidden no_{request.category}"))
    } else if drawn.rules.allowed.has(request.category) {
      taken = min(asked + request.amount, cap) - min(asked, cap)
      asked += request.amount
      lines.push((taken, if taken == request.amount { "allowed may" } else { "capped may" }))
    } else {
      lines.push((0, "not_in_contract -"))
    }
  }

  lines
}

test "a payslip agrees with the model, minute by minute" (seed: u64) {
  set_time_limit(120s)
  var rng = random.new(seed)
  drawn = cases.draw_with_dates(edit rng)
  slip = wages.compile(drawn.rules.contract_text()).payslip(drawn.timesheet(edit rng))

  expected = model_labels(drawn)
  var done = 0
  for stretch in slip.stretches {
    expect stretch.minutes == drawn.minute_of(stretch.end) - drawn.minute_of(stretch.start)
    for minute in drawn.minute_of(stretch.start)..drawn.minute_of(stretch.end) {
      (workday, is_night, is_estimated) = (stretch.workday, stretch.is_night, stretch.is_estimated)
      expect expected.get(done)
        == Label { minute, workday, category: stretch.category.name, is_night, is_estimated }
      done += 1
    }
  }

  expect done == expected.size
  lines = model_lines(drawn.rules, expected)
    + model_time_off_lines(drawn.rules, model_days_off(drawn, expected).0)
    + model_allowances(drawn)

  expect slip.earnings.map(line => (line.clause.reference, Int(line.amount))) == lines
  expect slip.gross == lines.sum(line => line.1)
}

test "attendance and flags agree with the model" (seed: u64) {
  set_time_limit(120s)
  var rng = random.new(seed)
  drawn = cases.draw_with_dates(edit rng)
  slip = wages.compile(drawn.rules.contract_text()).payslip(drawn.timesheet(edit rng))

  expect (slip.attendance.present, slip.attendance.absent) == model_attendance(drawn)
  expect slip.flags.map(flag => describe(drawn, flag)) == model_flags(drawn)

  others = drawn.cards.filter(card => drawn.month_of(card.start) != drawn.month)
  expect slip.other_months == others.map(card => drawn.time_of(card.start))
}

test "days off and the leave used agree with the model" (seed: u64) {
  set_time_limit(120s)
  var rng = random.new(seed)
  drawn = cases.draw_with_dates(edit rng)
  slip = wages.compile(drawn.rules.contract_text()).payslip(drawn.timesheet(edit rng))

  (expected, used) = model_days_off(drawn, model_labels(drawn))
  expect expected == slip.days_off.map(day => {
    (kind, step) = if day.kind is :leave(name, at) { (name, Int(at)) } else { ("day_off", 0) }
    Off { date: day.date, kind, step, minutes: day.minutes, percent: day.percent.units }
  })

  expect slip.day_off.map(full => Int(full.minutes)) == drawn.rules.day_off
  expect slip.leave_used.map(one => (one.kind, one.before, one.after))
    == drawn.bookings.map(one => (one.kind, one.used_before, used.get(one.kind) else never))
}

test "deductions agree with the model" (seed: u64) {
  var rng = random.new(seed)
  drawn = cases.draw_with_dates(edit rng)
  slip = wages.compile(drawn.rules.contract_text()).payslip(drawn.timesheet(edit rng))

  cap = slip.gross * (drawn.rules.cap_percent else 0) / 10_000
  expect slip.cap.map(shown => "{shown.percent.units} {shown.amount} {shown.clause.reference}")
    == drawn.rules.cap_percent.map(percent => "{percent} {cap} cap")

  expected = model_deductions(drawn, cap)
  expect expected == slip.deductions.map(
    line => (Int(line.taken), "{line.ruling.name} {line.clause?.reference else "-"}")
  )

  expect slip.net == slip.gross - expected.sum(line => line.0)
}
