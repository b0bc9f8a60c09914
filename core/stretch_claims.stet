// The terms in which the claims about stretches are stated.

part of stretches

pub spec fn covers(stretch: Stretch, minute: Int) -> Bool {
  stretch.start.number() <= minute < stretch.end.number()
}

pub spec fn has_minute(stretches: [Stretch], day: Int, minute: Int) -> Bool {
  any stretch in stretches {
    stretch.workday.day_number() == day and covers(stretch, minute)
  }
}

pub spec fn starting_from(stretches: [Stretch], day: Int) -> [Stretch] {
  stretches.filter(stretch => stretch.workday.day_number() >= day)
}

// Each stretch counts its own minutes, and no two share one.
pub spec fn are_apart(stretches: [Stretch]) -> Bool {
  (every stretch in stretches {
    stretch.minutes == stretch.end.number() - stretch.start.number()
  })
    and every later in 0..stretches.size {
      every earlier in 0..later {
        stretches[earlier].end.number() <= stretches[later].start.number()
      }
    }
}

pub spec fn have_days_in_order(stretches: [Stretch]) -> Bool {
  every earlier in stretches {
    every later in stretches {
      if earlier.workday.day_number() < later.workday.day_number() {
        earlier.end.number() <= later.start.number()
      }
    }
  }
}

pub spec fn is_part_of(stretch: Stretch, span: Span) -> Bool {
  span.start <= stretch.start.number()
    and stretch.end.number() <= span.end
    and stretch.workday.day_number() == span.workday
    and stretch.is_estimated == span.is_estimated
}

spec fn ordinary_minutes(stretch: Stretch) -> Int {
  if stretch.category == :ordinary { stretch.minutes } else { 0 }
}

pub spec fn worked_in_day(stretches: [Stretch], day: Int) -> Int {
  stretches.sum(stretch => if stretch.workday.day_number() == day { stretch.minutes } else { 0 })
}

spec fn ordinary_in_day(stretches: [Stretch], day: Int) -> Int {
  stretches.sum(stretch => if stretch.workday.day_number() == day {
    ordinary_minutes(stretch)
  } else {
    0
  })
}

pub spec fn ordinary_in_week(terms: Terms, stretches: [Stretch], week: Int) -> Int {
  stretches.sum(stretch => if week_start(terms, stretch.workday.day_number()) == week {
    ordinary_minutes(stretch)
  } else {
    0
  })
}

// No day or week has more ordinary minutes than the contract's limit.
pub spec fn keep_to_limits(terms: Terms, stretches: [Stretch]) -> Bool {
  (terms.daily is not some(daily)
      or every day: Int { ordinary_in_day(stretches, day) <= daily.after_minutes })
    and (terms.weekly is not some(weekly) or every week: Int {
      ordinary_in_week(terms, stretches, week) <= weekly.after_minutes
    })
}

// The stretch lies within one date, and isn't ordinary if that's a rest day.
pub spec fn respects_rest(terms: Terms, stretch: Stretch) -> Bool {
  day = stretch.start.date.day_number()
  stretch.end.number() <= (day + 1) * 1440
    and not (stretch.category == :ordinary and is_rest_day(terms, day))
}

pub spec fn are_sound(terms: Terms, stretches: [Stretch]) -> Bool {
  are_apart(stretches) and keep_to_limits(terms, stretches) and every stretch in stretches {
    respects_rest(terms, stretch) and has_clauses(terms, stretch)
  }
}

spec fn come_from(stretches: [Stretch], spans: [Span]) -> Bool {
  every stretch in stretches {
    any span in spans { is_part_of(stretch, span) }
  }
}

// Each minute of the span that's before `end` is in one of its stretches.
spec fn fill_until(stretches: [Stretch], span: Span, end: Int) -> Bool {
  every minute in span.start..end {
    any stretch in stretches { covers(stretch, minute) and is_part_of(stretch, span) }
  }
}

spec fn fill(stretches: [Stretch], spans: [Span]) -> Bool {
  every span in spans { fill_until(stretches, span, span.end) }
}

// The running counts are those of the stretches.
spec fn match_running_counts(
  terms: Terms,
  stretches: [Stretch],
  by_day: Map<Int, Int>,
  by_week: Map<Int, Int>,
) -> Bool {
  (every day: Int {
    ordinary_in_day(stretches, day) <= worked_in_day(stretches, day)
  })
    and (every day: Int { worked_in_day(stretches, day) == (by_day.get(day) else 0) })
    and every week: Int {
      ordinary_in_week(terms, stretches, week) == (by_week.get(week) else 0)
    }
}

pub proof fn fit_in_the_calendar(stretches: [Stretch]) {
  require are_apart(stretches)

  spec minutes_after = if stretches.last() is some(last) {
    clock.last_minute - last.end.number()
  } else {
    clock.calendar_minutes
  }

  claim stretches.sum(stretch => stretch.minutes) + minutes_after <= clock.calendar_minutes

  if stretches.size > 0 { fit_in_the_calendar(stretches[..stretches.size - 1]) }
}

proof fn counts_are_small(terms: Terms, stretches: [Stretch], day: Int, week: Int) {
  require are_apart(stretches)
  claim 0 <= worked_in_day(stretches, day) <= clock.calendar_minutes
  claim 0 <= ordinary_in_week(terms, stretches, week) <= clock.calendar_minutes

  fit_in_the_calendar(stretches)
}
