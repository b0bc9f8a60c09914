// Puts clocked shifts in order, and estimates the end of any that has no clock-out.

import time { DayNumber }
import ./clock { ClockTime, Minute, day_of }
import ./terms { DayLength }

// One line of a time card. A worker who clocks out for a break has two shifts that day.
pub data Shift { clock_in: ClockTime, clock_out: ClockTime? }

// Clock times that can't be true. Each shift is named by its clock-in.
pub type BadShift =
  | not_after_clock_in(clock_in: ClockTime)
  | longer_than_a_month(clock_in: ClockTime)
  | overlap(first: ClockTime, second: ClockTime)

BadShift is Shown {
  fn text(self) -> Text {
    match self {
      :not_after_clock_in(at) => "the shift from {at} has a clock-out that isn't after its clock-in"
      :longer_than_a_month(at) => "the shift from {at} is longer than a month"
      :overlap(first, second) => "the shifts from {first} and from {second} overlap"
    }
  }
}

// The minutes of one shift, from `start` up to but not including `end`.
pub data Span { start: Minute, end: Minute, is_estimated: Bool } where start <= end

// A shift belongs to the day on which it began, even if it runs past midnight.
pub fn Span.day(self) -> DayNumber { day_of(@start) }

// The span has the shift's clock times, and is an estimate just when there's no clock-out.
pub spec fn is_span_of(span: Span, shift: Shift) -> Bool {
  span.start == shift.clock_in.number() and match shift.clock_out {
    some(clock_out) => not span.is_estimated and span.end == clock_out.number()
    none => span.is_estimated
  }
}

pub spec fn are_in_order(spans: [Span]) -> Bool {
  every later in 0..spans.size {
    every earlier in 0..later { spans[earlier].end <= spans[later].start }
  }
}

// Returns a span for each shift, earliest first.
pub fn resolve(shifts: [Shift], day_minutes: DayLength) -> List<Span> {
  claim if succeeds { are_in_order(result) }
  claim if succeeds {
    every shift in shifts {
      any span in result { is_span_of(span, shift) }
    }
  }

  claim if succeeds {
    every span in result {
      any shift in shifts { is_span_of(span, shift) }
    }
  }

  var spans = List<Span>()
  for shift in shifts { spans.push(as_clocked(shift)) }
  spans.sort_by(span => span.start)
  refuse_overlaps(spans)
  estimate_ends(edit spans, day_minutes)
  spans
}

// A shift with no clock-out is empty until its end is estimated.
fn as_clocked(shift: Shift) -> Span {
  start = shift.clock_in.number()
  clock_out = shift.clock_out else return Span { start, end: start, is_estimated: true }

  // Some clocks close a forgotten shift at its own start, which would hide a missing clock-out.
  end = clock_out.number()
  if end <= start { fail BadShift.not_after_clock_in(shift.clock_in) }

  // A mistyped year would otherwise be paid as years of overtime.
  if end - start > 31 * clock.minutes_per_day { fail BadShift.longer_than_a_month(shift.clock_in) }
  Span { start, end, is_estimated: false }
}

fn refuse_overlaps(spans: [Span]) {
  claim if succeeds { are_in_order(spans) }

  for at in 1..spans.size {
    (first, second) = (spans[at - 1], spans[at])
    if second.start < first.end or second.start == first.start {
      fail BadShift.overlap(ClockTime.from_number(first.start), ClockTime.from_number(second.start))
    }
  }
}

// Extends each estimated span until its day has `day_minutes` in all, or the next shift begins.
fn estimate_ends(edit spans: List<Span>, day_minutes: DayLength) {
  claim if are_in_order(old spans) { are_in_order(spans) }
  claim spans.size == (old spans).size
  claim every at, before in old spans {
    spans[at].start == before.start
      and spans[at].is_estimated == before.is_estimated
      and (before.is_estimated or spans[at].end == before.end)
  }

  var minutes_by_day = Map<Int, Int>()
  for span in spans {
    minutes_by_day.get_or_insert(span.day(), 0) += span.end - span.start
  }

  for at in 0..spans.size {
    span = spans[at]
    if not span.is_estimated { continue }

    next_start = spans.get(at + 1)?.start else clock.last_minute
    edit so_far = minutes_by_day.get_or_insert(span.day(), 0)
    added = min(max(day_minutes - so_far, 0), next_start - span.start)
    so_far += added
    spans[at].end = span.start + added
  }
}
