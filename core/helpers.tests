import ./clock { ClockTime }
import ./shifts { Shift }

// Reads a time such as "2027-01-04 06:00", or "04 06:00" for one in January 2027. The 1st of that
// month is a Friday.
pub fn at(text: Str) -> ClockTime {
  ClockTime.read(text) else ClockTime.read("2027-01-{text}") else panic("that's not a time")
}

pub fn shift(clock_in: Str, clock_out: Str) -> Shift {
  Shift { clock_in: at(clock_in), clock_out: at(clock_out) }
}

pub fn open_shift(clock_in: Str) -> Shift { Shift { clock_in: at(clock_in), clock_out: none } }
