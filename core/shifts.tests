import ./helpers { at, open_shift, shift, usual_terms }

fn ends(shifts: [Shift]) -> List<ClockTime> {
  resolve(usual_terms(), shifts).map(span => ClockTime.from_number(span.end))
}

expect ends([]) == []

test "shifts are put in order, and may touch" {
  expect ends([shift("04 12:00", "04 15:00"), shift("04 06:00", "04 12:00")])
    == [at("04 12:00"), at("04 15:00")]
}

test "a clock-out has to be after its clock-in" {
  expect ends([shift("04 06:00", each("04 06:00", "04 05:59"))]) fails BadShift.not_after_clock_in(
    at("04 06:00")
  )
}

test "a shift can't be longer than the longest month" {
  expect ends([shift("04 06:00", "2027-02-04 06:00")]).size == 1
  expect ends([
    shift("04 06:00", each("2027-02-04 06:01", "9999-01-04 14:00")),
  ]) fails BadShift.longer_than_a_month(at("04 06:00"))
}

test "shifts that share a minute are refused" {
  first = shift("04 06:00", "04 14:00")
  second =
    each(first, shift("04 13:59", "04 18:00"), open_shift("04 06:00"), open_shift("04 10:00"))
  expect ends([first, second]) fails BadShift.overlap(first.clock_in, second.clock_in)
  expect ends([second, first]) fails BadShift.overlap(first.clock_in, second.clock_in)
}

test "a missing clock-out makes the day up to its length" {
  expect ends([open_shift("04 22:00")]) == [at("05 06:00")]
  expect ends([shift("04 06:00", "04 11:00"), open_shift("04 15:00")])[1] == at("04 18:00")
  expect ends([open_shift("04 06:00"), shift("04 15:00", "04 18:00")])[0] == at("04 11:00")
}

test "nothing is added to a day that's already long enough" {
  expect ends([shift("04 06:00", "04 15:00"), open_shift("04 16:00")])[1] == at("04 16:00")
}

test "two missing clock-outs share one day, and an estimate stops at the next clock-in" {
  expect ends([open_shift("04 06:00"), open_shift("04 09:00")]) == [at("04 09:00"), at("04 14:00")]
}

expect ends([open_shift("9999-12-31 22:00")]) == [at("9999-12-31 23:59")]
