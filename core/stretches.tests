import ./compiler
import ./helpers { daily_shifts, open_shift, shift, usual_contract, usual_terms }
import ./shifts { Shift }

fn describe(stretch: Stretch) -> Text {
  night = if stretch.is_night { " night" } else { "" }
  estimated = if stretch.is_estimated { " estimated" } else { "" }
  "{"{stretch.start}"[8..]} {stretch.minutes} {stretch.category.name}{night}{estimated}"
}

fn labels(terms: Terms, worked: [Shift]) -> List<Text> {
  label(terms, [], shifts.resolve(terms, worked)).map(describe)
}

test "daily overtime begins after the limit, and a break doesn't reset it" {
  expect labels(usual_terms(), [shift("04 06:00", "04 14:00")]) == ["04 06:00 480 ordinary"]
  expect labels(usual_terms(), [shift("04 06:00", "04 12:00"), shift("04 15:00", "04 17:01")])
    == ["04 06:00 360 ordinary", "04 15:00 120 ordinary", "04 17:00 1 daily_overtime"]
}

test "midnight doesn't reset daily overtime, and night is added to any category" {
  expect labels(usual_terms(), [shift("04 18:00", "05 06:00")]) == [
    "04 18:00 240 ordinary",
    "04 22:00 120 ordinary night",
    "05 00:00 120 ordinary night",
    "05 02:00 120 daily_overtime night",
    "05 04:00 120 daily_overtime",
  ]
}

test "daily overtime doesn't count toward the week" {
  // Four days of ten hours reach forty, but only 32 of those are ordinary.
  week = labels(usual_terms(), daily_shifts([2, 3, 4, 5, 6, 7, 9], "06:00", "16:00"))
  expect week[8..] == [
    "06 06:00 480 ordinary",
    "06 14:00 120 daily_overtime",
    "07 06:00 480 weekly_overtime",
    "07 14:00 120 daily_overtime",
    "09 06:00 480 ordinary",
    "09 14:00 120 daily_overtime",
  ]
}

test "the rest day goes by the clock" {
  expect labels(usual_terms(), [shift("07 23:59", "08 01:00"), shift("08 23:00", "09 01:00")]) == [
    "07 23:59 1 ordinary night",
    "08 00:00 60 rest_day night",
    "08 23:00 60 rest_day night",
    "09 00:00 60 ordinary night",
  ]
}

test "the best paid category wins" {
  terms = compiler.compile(usual_contract.replace("a day pays 125%", "a day pays 200%"))
  expect labels(terms, [shift("08 06:00", "08 16:00")])
    == ["08 06:00 480 rest_day", "08 14:00 120 daily_overtime"]
}

test "estimated minutes count toward the week, as an absence wouldn't" {
  worked = daily_shifts([3, 4, 5, 6, 7], "06:00", "14:00") + [open_shift("02 06:00")]
  week = labels(usual_terms(), worked)
  expect week[0] == "02 06:00 480 ordinary estimated"
  expect week[5] == "07 06:00 480 weekly_overtime"
}
