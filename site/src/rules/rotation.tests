import ./examples { by_day, steady }

test "a list plays in order, and then starts again" {
  rotation = steady(2, 3)
  expect List.filled_by(7, turn => rotation.song_at(turn)) == [0, 1, 2, 0, 1, 2, 0]
  expect rotation.turns_in_week() == 336
}

test "a song comes back sooner with more slots or fewer songs" {
  expect steady(4, 12).turnover_minutes() == 180
  expect steady(5, 12).turnover_minutes() == 144
  expect steady(7, 3).turnover_minutes() == 26
  expect steady(0, 12).turnover_minutes() is none
}

test "a list waits through the hours in which it has no slots" {
  rotation = by_day(20)
  expect [0, 84, 85, 594].map(turn => rotation.hour_of(turn)) == [5, 21, 29, 165]
  expect rotation.turns_in_week() == 595 and rotation.turnover_minutes() == 5 * 60 + 39
}
