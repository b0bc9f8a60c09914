// Which label each minute is owed. It's stated for one minute at a time, from the work before it.

part of stretches

spec fn minutes_before(stretch: Stretch, minute: Int) -> Int {
  min(max(minute - stretch.start.number(), 0), stretch.minutes)
}

pub spec fn worked_before(stretches: [Stretch], day: Int, minute: Int) -> Int {
  stretches.sum(stretch => if stretch.workday.day_number() == day {
    minutes_before(stretch, minute)
  } else {
    0
  })
}

spec fn is_ordinary_in(terms: Terms, stretch: Stretch, week: Int) -> Bool {
  stretch.category == :ordinary and week_start(terms, stretch.workday.day_number()) == week
}

pub spec fn ordinary_before(terms: Terms, stretches: [Stretch], week: Int, minute: Int) -> Int {
  stretches.sum(stretch => if is_ordinary_in(terms, stretch, week) {
    minutes_before(stretch, minute)
  } else {
    0
  })
}

// What a category's clause pays for a minute, in a Percent's units. It's -1 if it doesn't cover it.
spec fn daily_offer(terms: Terms, in_day: Int) -> Int {
  if terms.daily is some(daily) and in_day >= daily.after_minutes {
    daily.rate.percent.units
  } else {
    -1
  }
}

spec fn weekly_offer(terms: Terms, in_week: Int) -> Int {
  if terms.weekly is some(weekly) and in_week >= weekly.after_minutes {
    weekly.rate.percent.units
  } else {
    -1
  }
}

spec fn rest_offer(terms: Terms, date: Date) -> Int {
  if terms.rest is some(rest) and is_rest_day(terms, date.day_number()) {
    rest.rate.percent.units
  } else {
    -1
  }
}

spec fn holiday_offer(terms: Terms, is_holiday: Bool) -> Int {
  if terms.holiday is some(rate) and is_holiday { rate.percent.units } else { -1 }
}

// The category is the best paid of those that cover the minute, and is ordinary only if none does.
spec fn is_best_paid(
  terms: Terms,
  category: Category,
  date: Date,
  is_holiday: Bool,
  in_day: Int,
  in_week: Int,
) -> Bool {
  (daily, weekly) = (daily_offer(terms, in_day), weekly_offer(terms, in_week))
  (holiday, rest) = (holiday_offer(terms, is_holiday), rest_offer(terms, date))
  match category {
    :ordinary => holiday < 0 and rest < 0 and daily < 0 and weekly < 0
    :holiday => holiday >= 0 and holiday >= rest and holiday >= daily and holiday >= weekly
    :rest_day => rest > holiday and rest >= daily and rest >= weekly
    :daily_overtime => daily > holiday and daily > rest and daily >= weekly
    :weekly_overtime => weekly > holiday and weekly > rest and weekly > daily
  }
}

spec fn is_in_night(terms: Terms, minute: Int) -> Bool {
  terms.night is some(night)
    and (minute - night.from).floor_mod(1440) < (night.until - night.from).floor_mod(1440)
}

pub spec fn is_right_at(
  terms: Terms,
  holidays: [Date],
  stretches: [Stretch],
  stretch: Stretch,
  minute: Int,
) -> Bool {
  (day, date) = (stretch.workday.day_number(), stretch.start.date)
  in_day = worked_before(stretches, day, minute)
  in_week = ordinary_before(terms, stretches, week_start(terms, day), minute)
  is_best_paid(terms, stretch.category, date, holidays.has(date), in_day, in_week)
    and stretch.is_night == is_in_night(terms, minute)
}

pub spec fn have_right_labels(terms: Terms, holidays: [Date], stretches: [Stretch]) -> Bool {
  every stretch in stretches {
    every minute in stretch.start.number()..stretch.end.number() {
      is_right_at(terms, holidays, stretches, stretch, minute)
    }
  }
}

// The stretch's label is right for each of its minutes, if it comes after these counts.
spec fn is_right_after(terms: Terms, stretch: Stretch, is_holiday: Bool, counts: Counts) -> Bool {
  every minute in stretch.start.number()..stretch.end.number() {
    done = minute - stretch.start.number()
    in_day = counts.worked_in_day + done
    in_week = counts.ordinary_in_week + if stretch.category == :ordinary { done } else { 0 }
    is_best_paid(terms, stretch.category, stretch.start.date, is_holiday, in_day, in_week)
      and stretch.is_night == is_in_night(terms, minute)
  }
}

proof fn labels_stay_right(
  terms: Terms,
  holidays: [Date],
  stretches: [Stretch],
  next: Stretch,
  counts: Counts,
) {
  require are_apart(stretches), have_right_labels(terms, holidays, stretches)
  require every stretch in stretches { stretch.end.number() <= next.start.number() }
  require next.minutes == next.end.number() - next.start.number(),
    is_right_after(terms, next, holidays.has(next.start.date), counts)
  require counts.worked_in_day == worked_in_day(stretches, next.workday.day_number())
  require counts.ordinary_in_week
    == ordinary_in_week(terms, stretches, week_start(terms, next.workday.day_number()))
  claim have_right_labels(terms, holidays, stretches + [next])

  prove every stretch in stretches {
    every minute in stretch.start.number()..stretch.end.number() {
      is_right_at(terms, holidays, stretches + [next], stretch, minute)
    }
  }

  day = next.workday.day_number()
  prove every minute in next.start.number()..next.end.number() {
    is_right_at(terms, holidays, stretches + [next], next, minute)
  } by {
    prove worked_before(stretches, day, minute) == counts.worked_in_day
    prove ordinary_before(terms, stretches, week_start(terms, day), minute)
      == counts.ordinary_in_week
  }
}

// The contract has a clause for each part of the stretch's label.
pub spec fn has_clauses(terms: Terms, stretch: Stretch) -> Bool {
  base_rate(terms, stretch.category) is not none and not (stretch.is_night and terms.night is none)
}
