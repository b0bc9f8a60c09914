// Times on the site's own clock, to the minute. The Gulf has no daylight saving, so every day has
// the same number of minutes.

import time { Date }

pub const minutes_per_day = 1440

// The years 0 to 9999, which are those that a Date can hold.
pub const first_day = -719_528
pub const first_minute = first_day * minutes_per_day
pub const last_minute = 2_932_897 * minutes_per_day - 1
pub const calendar_minutes = last_minute - first_minute

// A time, counted in minutes from the start of 1970.
pub type Minute = Int where first_minute <= it <= last_minute

// A time of day, counted in minutes from midnight.
pub type MinuteOfDay = Int where 0 <= it < minutes_per_day

// A time on the site's clock, which is written as 2027-01-05 06:00.
pub data ClockTime { date: Date, hour: time.Hour, minute: time.MinuteOrSecond }

pub ClockTime is Shown, FromText {
  fn text(self) -> Text { "{@date} {@hour.zero_pad(2)}:{@minute.zero_pad(2)}" }

  fn read(text: Str) -> ClockTime? {
    (date, rest) = text.cut(' ')
    minutes = try read_time_of_day(try rest)
    ClockTime { date: try Date.parse(date), hour: minutes / 60, minute: minutes % 60 }
  }
}

pub fn ClockTime.number(self) -> Minute {
  @date.day_number() * minutes_per_day + @hour * 60 + @minute
}

pub fn ClockTime.from_number(number: Minute) -> ClockTime {
  claim result.number() == number

  minutes = number.floor_mod(minutes_per_day)
  ClockTime { date: Date.from_day_number(day_of(number)), hour: minutes / 60, minute: minutes % 60 }
}

pub fn day_of(minute: Minute) -> time.DayNumber { minute.floor_div(minutes_per_day) }

pub spec fn spells_length(text: [u8], minutes: Int) -> Bool {
  (hours, rest) = text.cut(':')
  rest is some(past) and minutes == value_of_digits(hours, 10) * 60 + value_of_digits(past, 10)
}

// Reads a length of time such as 8:00 or 47:30, and returns it in minutes.
pub fn read_length(text: Str) -> Size? {
  claim if result is some(length) { spells_length(text, length) }

  (hours_text, rest) = text.cut(':')
  minutes_text = try rest
  hours = try u32.of(try hours_text.to_u64())
  minutes = try time.MinuteOrSecond.of(try minutes_text.to_u64())
  if minutes_text.size == 2 { Int(hours) * 60 + minutes } else { none }
}

pub fn read_time_of_day(text: Str) -> MinuteOfDay? { MinuteOfDay.of(try read_length(text)) }

pub type Weekday = monday | tuesday | wednesday | thursday | friday | saturday | sunday

// A contract names its days, and the other claims go by their positions.
claim every weekday: Weekday {
  weekday.name
    == ["monday", "tuesday", "wednesday", "thursday", "friday", "saturday", "sunday"][Int(weekday)]
}

// Returns 0 to 6. Day 0, which was 1 January 1970, was a Thursday.
pub fn days_since(weekday: Weekday, day: time.DayNumber) -> Int {
  (day + Int(Weekday.thursday) - Int(weekday)).floor_mod(7)
}

pub fn falls_on(day: time.DayNumber, weekday: Weekday) -> Bool { days_since(weekday, day) == 0 }

pub proof fn weekdays_match_the_calendar(date: Date, weekday: Weekday) {
  claim falls_on(date.day_number(), weekday) == (date.weekday() == Int(weekday) + 1)
}
