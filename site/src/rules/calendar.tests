test "days become flags, and come back in order and once each" {
  expect flags_of([6, 1, 6]) == [false, true, false, false, false, false, true]
  expect days_in(flags_of([6, 1, 6])) == [1, 6] and days_in(no_days) == []
}

test "any flags come back from their list of days" (flags: DayFlags) {
  expect flags_of(days_in(flags)) == flags
}

test "a stretch that runs past midnight started on the day before, and Monday's on Sunday" {
  expect [22, 23, 0, 1, 2].map(hour => starting_day(23, 2, 3, hour)) == [none, 3, 2, 2, none]
  expect starting_day(23, 2, 0, 1) == 6
}
