test "a list plays in order, and then starts again" {
  rotation = Rotation { slots: 2, songs: 3 }
  expect List.filled_by(7, turn => rotation.song_at(turn)) == [0, 1, 2, 0, 1, 2, 0]
  expect rotation.turns_in_week() == 336
}

test "a song comes back sooner with more slots or fewer songs" {
  expect Rotation { slots: 4, songs: 12 }.turnover_minutes() == 180
  expect Rotation { slots: 5, songs: 12 }.turnover_minutes() == 144
  expect Rotation { slots: 7, songs: 3 }.turnover_minutes() == 26
  expect Rotation { slots: 0, songs: 12 }.turnover_minutes() is none
}
