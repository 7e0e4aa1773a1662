fn utc(date: Str, time_of_day: Str) -> Text? {
  day = time.Date.parse(date) else panic("that's a date")
  clock = time.TimeOfDay.parse(time_of_day) else panic("that's a time")
  time.format(try to_moment(day, clock))
}

test "summer and winter times are New Zealand's" {
  expect utc("2027-01-12", "17:00") == "2027-01-12T04:00:00.000Z"
  expect utc("2027-07-12", "17:00") == "2027-07-12T05:00:00.000Z"
  expect show(Moment.epoch()) == "Thu 1 Jan 1970 12:00"
}

test "a repeated time is the first, and a skipped one is refused" {
  expect utc("2027-04-04", "02:30") == "2027-04-03T13:30:00.000Z"
  expect utc("2027-09-26", "02:30") is none
}

test "the ends of the calendar" {
  expect utc("0000-01-01", "00:00") is none
  expect utc("9999-12-31", "23:59") == "9999-12-31T10:59:00.000Z"
}
