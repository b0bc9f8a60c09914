// Puts clocked shifts in order, and estimates the end of any that has no clock-out.

part shift_claims

import time { DayNumber }
import ./clock { ClockTime, Minute, day_of }
import ./terms { DayLength, Terms }

// One line of a time card. A worker who clocks out for a break has two shifts that day.
pub data Shift { clock_in: ClockTime, clock_out: ClockTime? }

// Clock times that can't be true. Each shift is named by its clock-in.
pub type BadShift =
  | not_after_clock_in(clock_in: ClockTime)
  | longer_than_a_month(clock_in: ClockTime)
  | overlap(first: ClockTime, second: ClockTime)

BadShift is Shown {
  fn text(self) -> Text {
    match self {
      :not_after_clock_in(at) => "the shift from {at} has a clock-out that isn't after its clock-in"
      :longer_than_a_month(at) => "the shift from {at} is longer than a month"
      :overlap(first, second) => "the shifts from {first} and from {second} overlap"
    }
  }
}

// The minutes of one shift, from `start` up to but not including `end`. They all belong to the
// workday that has `start`, even if they run into the next.
pub data Span { workday: DayNumber, start: Minute, end: Minute, is_estimated: Bool }
  where start <= end

pub fn Span.clock_in(self) -> ClockTime { ClockTime.from_number(@start) }

// Returns a span for each shift, earliest first.
pub fn resolve(terms: Terms, shifts: [Shift]) -> List<Span> {
  claim succeeds == are_possible(shifts)
  claim if succeeds { are_resolved(terms, result, shifts) }

  var spans = List<Span>()
  for at, shift in shifts {
    invariant every day: Int {
      minutes_on(spans, day) == clocked_on(terms, shifts[..at], day)
    }

    spans.push(as_clocked(terms, shift))
  }

  // The shifts are possible just if no two spans overlap.
  prove are_all_separate(spans) == are_possible(shifts)
  spans.sort_by(span => span.start)

  // Sorting doesn't change that, and leaves only neighbors to compare.
  prove are_all_separate(spans) == are_possible(shifts)
  refuse_overlaps(spans)
  estimate_ends(edit spans, terms.estimate.day_minutes)
  spans
}

// A shift with no clock-out is empty until its end is estimated.
fn as_clocked(terms: Terms, shift: Shift) -> Span {
  start = shift.clock_in.number()
  workday = workday_at(terms, start)
  clock_out = shift.clock_out else return Span { workday, start, end: start, is_estimated: true }

  // Some clocks close a forgotten shift at its own start, which would hide a missing clock-out.
  end = clock_out.number()
  if end <= start { fail BadShift.not_after_clock_in(shift.clock_in) }

  // A mistyped year would otherwise be paid as years of overtime.
  if end - start > 31 * clock.minutes_per_day { fail BadShift.longer_than_a_month(shift.clock_in) }
  Span { workday, start, end, is_estimated: false }
}

// The calendar's first workday also has the hours before it, which no month would pay otherwise.
fn workday_at(terms: Terms, minute: Minute) -> DayNumber {
  day_of(max(minute - terms.workday_begins(), clock.first_minute))
}

fn refuse_overlaps(spans: [Span]) {
  proved require every a in spans {
    every b in spans { a.start > b.start or a.workday <= b.workday }
  }

  claim succeeds == are_in_order(spans)

  for at in 1..spans.size {
    (first, second) = (spans[at - 1], spans[at])
    if second.start < first.end or second.start == first.start {
      fail BadShift.overlap(ClockTime.from_number(first.start), ClockTime.from_number(second.start))
    }
  }
}

// Extends each estimated span until its workday has `day_minutes`, or the next shift begins.
fn estimate_ends(edit spans: List<Span>, day_minutes: DayLength) {
  proved require are_in_order(spans)
  proved require every span in spans { not span.is_estimated or span.end == span.start }
  claim are_in_order(spans)
  claim are_made_up(spans, day_minutes)

  claim every day: Int {
    minutes_on(spans, day) == minutes_on(old spans, day) + estimated_on(spans, day)
  }

  claim spans.size == (old spans).size
  claim every at, before in old spans {
    spans[at].start == before.start
      and spans[at].is_estimated == before.is_estimated
      and (before.is_estimated or spans[at].end == before.end)
  }

  var minutes_by_day = Map<Int, Int>()
  for at, span in spans {
    invariant every day: Int {
      (minutes_by_day.get(day) else 0) == minutes_on(spans[..at], day)
    }

    invariant every day: Int {
      (minutes_by_day.get(day) else 0)
        <= if at == 0 { 0 } else { spans[at - 1].end - clock.first_minute }
    }

    minutes_by_day.get_or_insert(span.workday, 0) += span.end - span.start
  }

  for at in 0..spans.size {
    invariant are_in_order(spans) and spans.size == (old spans).size
    invariant every day: Int { (minutes_by_day.get(day) else 0) == minutes_on(spans, day) }
    invariant every other in at..spans.size { spans[other] == (old spans)[other] }
    invariant every other in 0..at {
      not spans[other].is_estimated or makes_up_day(spans[other], spans, day_minutes)
    }

    span = spans[at]
    if not span.is_estimated { continue }

    next_start = spans.get(at + 1)?.start else clock.last_minute
    edit so_far = minutes_by_day.get_or_insert(span.workday, 0)
    added = min(max(day_minutes - so_far, 0), next_start - span.start)
    so_far += added
    spans[at].end = span.start + added
  }
}
