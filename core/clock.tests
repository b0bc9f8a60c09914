test "a time reads back from its text and from its number" (at: ClockTime) {
  expect ClockTime.read("{at}") == at
  expect ClockTime.from_number(at.number()) == at
}

test "the calendar's first and last minutes have numbers" {
  expect "{ClockTime.from_number(first_minute)}" == "0000-01-01 00:00"
  expect "{ClockTime.from_number(last_minute)}" == "9999-12-31 23:59"
}

test "a time that doesn't exist isn't read" {
  text = each("", "2027-01-05", "2027-02-29 06:00", "2027-01-05 24:00", "2027-01-05 06:60")
  expect ClockTime.read(text) is none
}

expect read_length("8:00") == 480
expect read_length("47:30") == 2850
expect read_length(each("8", "8:5", "8:005", "-8:00", "8:+5", ":30", "8.30")) is none

test "weekdays agree with the calendar" (date: Date, weekday: Weekday) {
  expect falls_on(date.day_number(), weekday) == (date.weekday() == Int(weekday) + 1)
}
