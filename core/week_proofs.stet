// Lemmas that show that the same work gets the same count, whichever month's payslip labels it.

part of stretches

spec fn has_ordinary_minute(terms: Terms, stretches: [Stretch], week: Int, minute: Int) -> Bool {
  any stretch in stretches {
    is_ordinary_in(terms, stretch, week) and covers(stretch, minute)
  }
}

proof fn day_grows_by_one(stretches: [Stretch], day: Int, minute: Int) {
  require are_apart(stretches)
  claim worked_before(stretches, day, minute + 1)
    == worked_before(stretches, day, minute)
      + if has_minute(stretches, day, minute) { 1 } else { 0 }

  if stretches.size > 0 {
    day_grows_by_one(stretches[..stretches.size - 1], day, minute)
  }
}

proof fn week_grows_by_one(terms: Terms, stretches: [Stretch], week: Int, minute: Int) {
  require are_apart(stretches)
  claim ordinary_before(terms, stretches, week, minute + 1)
    == ordinary_before(terms, stretches, week, minute)
      + if has_ordinary_minute(terms, stretches, week, minute) { 1 } else { 0 }

  if stretches.size > 0 {
    week_grows_by_one(terms, stretches[..stretches.size - 1], week, minute)
  }
}

// Before `end`, the two lists have the same minutes on each of the week's workdays.
spec fn have_same_work(terms: Terms, a: [Stretch], b: [Stretch], week: Int, end: Int) -> Bool {
  every day: time.DayNumber, minute: Int {
    if week_start(terms, day) == week and minute < end {
      has_minute(a, day, minute) == has_minute(b, day, minute)
    }
  }
}

// Both lists have the minute's date, or neither does.
pub spec fn agree_on_date(a: [Date], b: [Date], minute: Int) -> Bool {
  every date: Date {
    date.day_number() != minute.floor_div(1440) or a.has(date) == b.has(date)
  }
}

// The lists agree on the date of each minute that's worked in the week.
spec fn have_same_holidays(terms: Terms, a: [Date], b: [Date], work: [Stretch], week: Int) -> Bool {
  every day: time.DayNumber, minute: Int {
    if week_start(terms, day) == week and has_minute(work, day, minute) {
      agree_on_date(a, b, minute)
    }
  }
}

proof fn days_agree(terms: Terms, a: [Stretch], b: [Stretch], day: time.DayNumber, end: Minute) {
  require are_apart(a), are_apart(b), have_same_work(terms, a, b, week_start(terms, day), end)
  claim worked_before(a, day, end) == worked_before(b, day, end)
  decreases end - clock.first_minute

  if end > clock.first_minute {
    days_agree(terms, a, b, day, end - 1)
    day_grows_by_one(a, day, end - 1)
    day_grows_by_one(b, day, end - 1)
  }
}

proof fn is_ordinary_in_both(
  terms: Terms,
  a_holidays: [Date],
  a: [Stretch],
  b_holidays: [Date],
  b: [Stretch],
  week: Int,
  minute: Minute,
) {
  require are_sound(terms, a), have_right_labels(terms, a_holidays, a)
  require are_sound(terms, b), have_right_labels(terms, b_holidays, b)
  require have_same_work(terms, a, b, week, minute + 1)
  require agree_on_date(a_holidays, b_holidays, minute)
    or not has_ordinary_minute(terms, a, week, minute)
  require ordinary_before(terms, a, week, minute) == ordinary_before(terms, b, week, minute)
  claim if has_ordinary_minute(terms, a, week, minute) {
    has_ordinary_minute(terms, b, week, minute)
  }

  if a.first_where(one => is_ordinary_in(terms, one, week) and covers(one, minute)) is some(ours) {
    day = ours.workday.day_number()
    days_agree(terms, a, b, day, minute)
    prove has_minute(a, day, minute)
    prove has_minute(b, day, minute)
    if b.first_where(one => one.workday.day_number() == day and covers(one, minute))
        is some(theirs) {
      prove is_right_at(terms, a_holidays, a, ours, minute)
        and is_right_at(terms, b_holidays, b, theirs, minute)
      prove ours.start.date.day_number() == theirs.start.date.day_number()
      prove theirs.category == :ordinary
    }
  }
}

proof fn weeks_agree(
  terms: Terms,
  a_holidays: [Date],
  a: [Stretch],
  b_holidays: [Date],
  b: [Stretch],
  week: Int,
  end: Minute,
) {
  require are_sound(terms, a), have_right_labels(terms, a_holidays, a)
  require are_sound(terms, b), have_right_labels(terms, b_holidays, b)
  require have_same_work(terms, a, b, week, end)
  require have_same_holidays(terms, a_holidays, b_holidays, a, week)
  claim ordinary_before(terms, a, week, end) == ordinary_before(terms, b, week, end)
  decreases end - clock.first_minute

  if end > clock.first_minute {
    weeks_agree(terms, a_holidays, a, b_holidays, b, week, end - 1)
    is_ordinary_in_both(terms, a_holidays, a, b_holidays, b, week, end - 1)
    is_ordinary_in_both(terms, b_holidays, b, a_holidays, a, week, end - 1)

    // The last minute is ordinary in both lists or in neither, so it adds as much to this count
    week_grows_by_one(terms, a, week, end - 1)

    // as it does to this one.
    week_grows_by_one(terms, b, week, end - 1)
  }
}

// If `a` has the week's work before `day`, and `b` has all of it, then the ordinary minutes of `a`
// are those that `b` counts before that day.
pub proof fn week_carries_over(
  terms: Terms,
  a_holidays: [Date],
  a: [Stretch],
  b_holidays: [Date],
  b: [Stretch],
  week: Int,
  day: Int,
) {
  require are_sound(terms, a), have_right_labels(terms, a_holidays, a)
  require are_sound(terms, b), have_right_labels(terms, b_holidays, b), have_days_in_order(b)
  require have_same_holidays(terms, a_holidays, b_holidays, a, week)
  require every workday: time.DayNumber, minute: Int {
    if week_start(terms, workday) == week {
      has_minute(a, workday, minute) == (workday < day and has_minute(b, workday, minute))
    }
  }

  claim ordinary_in_week(terms, a, week) + ordinary_in_week(terms, starting_from(b, day), week)
    == ordinary_in_week(terms, b, week)

  edge = if b.first_where(one => one.workday.day_number() >= day) is some(next) {
    next.start.number()
  } else {
    clock.last_minute
  }

  prove every one in b {
    if one.workday.day_number() < day {
      one.end.number() <= edge
    } else {
      edge <= one.start.number()
    }
  }

  prove every one in a {
    if is_ordinary_in(terms, one, week) and one.minutes > 0 { one.end.number() <= edge }
  } by {
    prove has_minute(a, one.workday.day_number(), one.end.number() - 1)
  }

  weeks_agree(terms, a_holidays, a, b_holidays, b, week, edge)
  prove ordinary_before(terms, a, week, edge) == ordinary_in_week(terms, a, week)
}

pub proof fn earlier_days_are_not_in_week(terms: Terms, stretches: [Stretch], week: Int, day: Int) {
  require day <= week
  claim ordinary_in_week(terms, starting_from(stretches, day), week)
    == ordinary_in_week(terms, stretches, week)
}

// By any minute of a workday from `day` on, all the work of the earlier workdays has been counted.
pub proof fn count_resumes(
  terms: Terms,
  holidays: [Date],
  all: [Stretch],
  day: Int,
  stretch: Stretch,
  minute: Int,
) {
  require are_sound(terms, all), have_right_labels(terms, holidays, all), have_days_in_order(all)
  require starting_from(all, day).has(stretch), covers(stretch, minute)

  spec week = week_start(terms, stretch.workday.day_number())
  spec later = starting_from(all, day)
  spec so_far = ordinary_in_week(terms, all, week)
    - ordinary_in_week(terms, later, week)
    + ordinary_before(terms, later, week, minute)

  claim if terms.weekly is some(weekly) {
    (stretch.category != :ordinary or so_far < weekly.after_minutes)
      and (stretch.category != :weekly_overtime or so_far == weekly.after_minutes)
  }

  prove every one in all {
    one.workday.day_number() >= day or minutes_before(one, minute) == one.minutes
  }

  prove so_far == ordinary_before(terms, all, week, minute)
  prove is_right_at(terms, holidays, all, stretch, minute)
}
