// Divides shifts into stretches, each of which is paid in one way.

part stretch_claims, label_claims, week_proofs

import time { Date }
import ./clock { ClockTime, Minute, MinuteOfDay, day_of, minutes_per_day }
import ./shifts { Span }
import ./terms { Percent, Rate, Terms }

// The base category of a minute. Each worked minute has exactly one.
pub type Category = ordinary | daily_overtime | weekly_overtime | rest_day | holiday

// Unbroken work under one label, from `start` up to but not including `end`.
pub data Stretch {
  // The workday in which its shift began.
  workday: Date,
  start: ClockTime,
  end: ClockTime,
  minutes: Size,
  category: Category,
  // The night premium is paid on top of the base category.
  is_night: Bool,
  // Its shift has no clock-out, so the contract's estimate stands in for the clock.
  is_estimated: Bool,
}

// Returns none if the contract has no such category.
pub fn base_rate(terms: Terms, category: Category) -> Rate? {
  match category {
    :ordinary => Rate { percent: 100, clause: terms.hourly.clause }
    :daily_overtime => terms.daily?.rate
    :weekly_overtime => terms.weekly?.rate
    :rest_day => terms.rest?.rate
    :holiday => terms.holiday
  }
}

// Returns the first day of the week that `day` is in. Without weekly overtime, no day affects
// another, so each stands alone.
pub fn week_start(terms: Terms, day: time.DayNumber) -> Int {
  // Day -3 was a Monday.
  claim if terms.weekly is some(weekly) {
    0 <= day - result < 7 and (result + 3).floor_mod(7) == Int(weekly.first_day)
  }

  claim if terms.weekly is none { result == day }

  weekly = terms.weekly else return day
  day - clock.days_since(weekly.first_day, day)
}

pub fn is_rest_day(terms: Terms, day: time.DayNumber) -> Bool {
  claim result
    == (terms.rest is some(rest)
      and any weekday in rest.weekdays { Date.from_day_number(day).weekday() == Int(weekday) + 1 })

  terms.rest is some(rest) and rest.weekdays.any(weekday => clock.falls_on(day, weekday))
}

fn is_night(terms: Terms, minute: MinuteOfDay) -> Bool {
  night = terms.night else return false
  if night.from < night.until { return night.from <= minute < night.until }
  minute >= night.from or minute < night.until
}

// What has been counted toward the limits. A day counts every minute, but a week counts only
// ordinary ones, so a minute of overtime doesn't also bring weekly overtime closer.
type Counts { worked_in_day: Int, ordinary_in_week: Int }

// Of the clauses that cover a minute, the best paid wins. On a tie, a holiday comes first, then the
// rest day, then daily overtime, and then weekly.
fn best_category(terms: Terms, is_rest: Bool, is_holiday: Bool, counts: Counts) -> Category {
  var best = Category.ordinary, percent: Percent = 0
  if terms.weekly is some(weekly) and counts.ordinary_in_week >= weekly.after_minutes {
    (best, percent) = (:weekly_overtime, weekly.rate.percent)
  }

  if terms.daily is some(daily)
      and counts.worked_in_day >= daily.after_minutes
      and daily.rate.percent >= percent {
    (best, percent) = (:daily_overtime, daily.rate.percent)
  }

  if is_rest and terms.rest is some(rest) and rest.rate.percent >= percent {
    (best, percent) = (:rest_day, rest.rate.percent)
  }

  if is_holiday and terms.holiday is some(rate) and rate.percent >= percent { best = :holiday }
  best
}

// Returns the minutes until midnight or an edge of the night window, whichever is first.
fn until_clock_boundary(terms: Terms, minute: MinuteOfDay) -> Int {
  var next = minutes_per_day
  if terms.night is some(night) {
    if night.from > minute { next = night.from }
    if night.until > minute { next = min(next, night.until) }
  }

  next - minute
}

// Returns how many of the next `minutes` can be worked before a limit is crossed.
fn before_limit(terms: Terms, counts: Counts, category: Category, minutes: Int) -> Int {
  var room = minutes
  if terms.daily is some(daily) and counts.worked_in_day < daily.after_minutes {
    room = min(room, daily.after_minutes - counts.worked_in_day)
  }

  if category == :ordinary and terms.weekly is some(weekly) {
    room = min(room, weekly.after_minutes - counts.ordinary_in_week)
  }

  room
}

// Returns the stretch of `span` that begins at `start`. `is_holiday` is about that minute's date.
fn next_stretch(
  terms: Terms,
  span: Span,
  start: Minute,
  is_holiday: Bool,
  counts: Counts,
) -> Stretch {
  proved require span.start <= start < span.end
  proved require counts.worked_in_day >= 0 and counts.ordinary_in_week >= 0
  claim result.start.number() == start and result.end.number() == start + result.minutes
  claim result.minutes > 0 and is_part_of(result, span) and respects_rest(terms, result)
  claim is_right_after(terms, result, is_holiday, counts) and has_clauses(terms, result)
  claim if result.category == :ordinary and terms.daily is some(daily) {
    counts.worked_in_day + result.minutes <= daily.after_minutes
  }

  claim if result.category == :ordinary and terms.weekly is some(weekly) {
    counts.ordinary_in_week + result.minutes <= weekly.after_minutes
  }

  time_of_day = start.floor_mod(minutes_per_day)
  category = best_category(terms, is_rest_day(terms, day_of(start)), is_holiday, counts)
  on_the_clock = min(span.end - start, until_clock_boundary(terms, time_of_day))
  minutes = before_limit(terms, counts, category, on_the_clock)

  Stretch {
    workday: Date.from_day_number(span.workday),
    start: ClockTime.from_number(start),
    end: ClockTime.from_number(start + minutes),
    minutes,
    category,
    is_night: is_night(terms, time_of_day),
    is_estimated: span.is_estimated,
  }
}

// Labels every minute of the spans, which have to be in order.
pub fn label(terms: Terms, holidays: [Date], spans: [Span]) -> List<Stretch> {
  proved require shifts.are_in_order(spans)
  claim are_sound(terms, result) and come_from(result, spans) and fill(result, spans)
  claim have_right_labels(terms, holidays, result) and have_days_in_order(result)
  claim every day: Int, minute: Int {
    has_minute(result, day, minute) == shifts.has_minute(spans, day, minute)
  }

  holiday_dates = Set.of(holidays)
  var stretches = List<Stretch>()
  var worked_by_day = Map<Int, Int>(), ordinary_by_week = Map<Int, Int>()
  for at, span in spans {
    invariant are_sound(terms, stretches) and have_right_labels(terms, holidays, stretches)
    invariant match_running_counts(terms, stretches, worked_by_day, ordinary_by_week)
    invariant come_from(stretches, spans[..at]) and fill(stretches, spans[..at])

    (day, week) = (span.workday, week_start(terms, span.workday))
    var start = span.start
    while start < span.end {
      invariant span.start <= start <= span.end
      invariant are_sound(terms, stretches) and have_right_labels(terms, holidays, stretches)
      invariant match_running_counts(terms, stretches, worked_by_day, ordinary_by_week)
      invariant come_from(stretches, spans[..at + 1]) and fill(stretches, spans[..at])
      invariant fill_until(stretches, span, start)
      invariant every stretch in stretches { stretch.end.number() <= start }

      counts = Counts {
        worked_in_day: worked_by_day.get(day) else 0,
        ordinary_in_week: ordinary_by_week.get(week) else 0,
      }

      proof counts_are_small(terms, stretches, day, week)
      is_holiday = holiday_dates.has(Date.from_day_number(day_of(start)))
      stretch = next_stretch(terms, span, start, is_holiday, counts)
      proof labels_stay_right(terms, holidays, stretches, stretch, counts)
      worked_by_day[day] = counts.worked_in_day + stretch.minutes
      if stretch.category == :ordinary {
        ordinary_by_week[week] = counts.ordinary_in_week + stretch.minutes
      }

      start += stretch.minutes
      stretches.push(stretch)
    }
  }

  stretches
}

// Returns the stretches of the workdays from `day` on.
pub fn from_day(stretches: [Stretch], day: Int) -> List<Stretch> {
  claim result == starting_from(stretches, day)
  claim if are_apart(stretches) { are_apart(result) }
  claim every terms: Terms {
    if keep_to_limits(terms, stretches) { keep_to_limits(terms, result) }
  }

  claim every stretch in result {
    stretches.has(stretch) and stretch.workday.day_number() >= day
  }

  claim every stretch in stretches { stretch.workday.day_number() < day or result.has(stretch) }

  claim every workday: Int, minute: Int {
    has_minute(result, workday, minute)
      == (workday >= day and has_minute(stretches, workday, minute))
  }

  stretches.filter(stretch => stretch.workday.day_number() >= day)
}

// Returns all the minutes of one workday's shifts.
pub fn minutes_in(stretches: [Stretch], day: Int) -> Size {
  proved require are_apart(stretches)
  claim never panics
  claim result == worked_in_day(stretches, day)

  proof fit_in_the_calendar(stretches)
  prove every done in 0..=stretches.size {
    worked_in_day(stretches[..done], day) <= stretches.sum(stretch => stretch.minutes)
  }

  stretches.sum(stretch => if stretch.workday.day_number() == day { stretch.minutes } else { 0 })
}

// Returns the ordinary minutes of the workdays that come before `day` in its week.
pub fn carried_into(terms: Terms, stretches: [Stretch], day: time.DayNumber) -> Size {
  proved require are_apart(stretches)
  claim result + ordinary_in_week(terms, starting_from(stretches, day), week_start(terms, day))
    == ordinary_in_week(terms, stretches, week_start(terms, day))

  week = week_start(terms, day)
  var minutes = 0
  for at, stretch in stretches {
    invariant 0 <= minutes <= stretches[..at].sum(one => one.minutes)
    invariant minutes + ordinary_in_week(terms, starting_from(stretches[..at], day), week)
      == ordinary_in_week(terms, stretches[..at], week)

    proof fit_in_the_calendar(stretches[..at + 1])
    if stretch.category == :ordinary and week <= stretch.workday.day_number() < day {
      minutes += stretch.minutes
    }
  }

  minutes
}
