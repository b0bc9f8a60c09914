// The terms in which the claims about shifts are stated.

part of shifts

// The minute at which the workday that's dated `day` begins.
pub spec fn start_of(terms: Terms, day: Int) -> Int { day * 1440 + (terms.workday?.begins else 0) }

// The workday that has a clock-in. The calendar has none before its first day's.
pub spec fn workday_of(terms: Terms, clock_in: ClockTime) -> DayNumber {
  day = clock_in.date.day_number()
  if clock_in.number() < start_of(terms, day) and day > clock.first_day { day - 1 } else { day }
}

// The span has the shift's clock times, and is an estimate just when there's no clock-out.
pub spec fn is_span_of(terms: Terms, span: Span, shift: Shift) -> Bool {
  span.start == shift.clock_in.number()
    and shift.clock_in == ClockTime.from_number(span.start)
    and span.workday == workday_of(terms, shift.clock_in)
    and match shift.clock_out {
      some(clock_out) => not span.is_estimated and span.end == clock_out.number()
      none => span.is_estimated
    }
}

// There's a span for each shift, and no others.
pub spec fn are_spans_of(terms: Terms, spans: [Span], shifts: [Shift]) -> Bool {
  (every shift in shifts {
    any span in spans { is_span_of(terms, span, shift) }
  })
    and every span in spans {
      any shift in shifts { is_span_of(terms, span, shift) }
    }
}

pub spec fn are_in_order(spans: [Span]) -> Bool {
  every later in 0..spans.size {
    every earlier in 0..later {
      spans[earlier].start < spans[later].start
        and spans[earlier].end <= spans[later].start
        and spans[earlier].workday <= spans[later].workday
    }
  }
}

pub spec fn has_minute(spans: [Span], day: Int, minute: Int) -> Bool {
  any span in spans { span.workday == day and span.start <= minute < span.end }
}

pub spec fn clocked_minutes(shift: Shift) -> Int {
  (shift.clock_out else shift.clock_in).number() - shift.clock_in.number()
}

// Each clock-out is after its clock-in by at most 31 days, and no shift begins with or during
// another.
pub spec fn are_possible(shifts: [Shift]) -> Bool {
  (every shift in shifts {
    shift.clock_out is none or 0 < clocked_minutes(shift) <= 31 * 1440
  })
    and every later in 0..shifts.size {
      every earlier in 0..later {
        is_before(shifts[earlier], shifts[later]) or is_before(shifts[later], shifts[earlier])
      }
    }
}

spec fn is_before(first: Shift, second: Shift) -> Bool {
  second.clock_in.number() - first.clock_in.number() >= max(clocked_minutes(first), 1)
}

spec fn are_separate(a: Span, b: Span) -> Bool {
  (a.start < b.start and a.end <= b.start) or (b.start < a.start and b.end <= a.start)
}

spec fn are_all_separate(spans: [Span]) -> Bool {
  every later in 0..spans.size {
    every earlier in 0..later { are_separate(spans[earlier], spans[later]) }
  }
}

pub spec fn clocked_on(terms: Terms, shifts: [Shift], day: Int) -> Int {
  shifts.sum(shift => if workday_of(terms, shift.clock_in) == day {
    clocked_minutes(shift)
  } else {
    0
  })
}

pub spec fn estimated_on(spans: [Span], day: Int) -> Int {
  spans.sum(span => if span.is_estimated and span.workday == day {
    span.end - span.start
  } else {
    0
  })
}

pub spec fn minutes_on(spans: [Span], day: Int) -> Int {
  spans.sum(span => if span.workday == day { span.end - span.start } else { 0 })
}

// The span can't be any longer, since a later one begins at its end, or the calendar ends there.
pub spec fn is_cut_short(span: Span, spans: [Span]) -> Bool {
  span.end == clock.last_minute
    or any next in spans { span.start < next.start and next.start == span.end }
}

// The estimate makes its day up to `day_minutes` unless it's cut short, and never goes beyond that.
pub spec fn makes_up_day(span: Span, spans: [Span], day_minutes: Int) -> Bool {
  in_day = minutes_on(spans, span.workday)
  (in_day >= day_minutes or is_cut_short(span, spans))
    and (in_day <= day_minutes or span.end == span.start)
    and span.end - span.start <= day_minutes
}

pub spec fn are_made_up(spans: [Span], day_minutes: Int) -> Bool {
  every span in spans {
    not span.is_estimated or makes_up_day(span, spans, day_minutes)
  }
}

pub spec fn add_up_to(terms: Terms, spans: [Span], shifts: [Shift]) -> Bool {
  every day: Int {
    minutes_on(spans, day) == clocked_on(terms, shifts, day) + estimated_on(spans, day)
  }
}

// All that `resolve` promises of the spans that it returns.
pub spec fn are_resolved(terms: Terms, spans: [Span], shifts: [Shift]) -> Bool {
  are_in_order(spans)
    and are_spans_of(terms, spans, shifts)
    and are_made_up(spans, terms.estimate.day_minutes)
    and add_up_to(terms, spans, shifts)
}
