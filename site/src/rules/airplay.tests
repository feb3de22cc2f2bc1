import ./examples { by_day, steady }
import ./samples { three_way }

test "a song that's back every four hours has the same six hours all week" {
  song = by_song(steady(5, 20))[5]
  expect song.plays == 42
  expect song.daily_hours() == [1, 5, 9, 13, 17, 21]
  expect song.hours_reached() == song.daily_hours()
}

test "a song that's back every 25 hours comes an hour later each day" {
  song = by_song(steady(1, 25))[3]
  expect song.plays == 7
  expect song.hours_reached() == [3, 4, 5, 6, 7, 8, 9] and song.daily_hours() == []
}

test "a song that plays twice in an hour is in that hour once" {
  song = by_song(steady(2, 1))[0]
  expect (song.plays, song.hours.size) == (336, 168)
}

test "the end of a long list doesn't play this week" {
  songs = by_song(steady(1, 170))
  expect songs[167].plays == 1 and songs[168] == Airplay {}
}

// Each of these lists slips by one slot a day, so a song stays in an hour for as many days as the
// hour has slots.
test "a song is stuck only if it keeps its hour on all seven days" {
  expect stuck_songs(steady(6, 145)) == 0
  expect stuck_songs(steady(7, 169)) == 24
}

// Few lists have only some songs stuck, so these are picked: they slip by a slot or two a day.
test "the stuck songs are those that a search of the log finds" {
  (slots, songs) = each((7, 13), (8, 191), (9, 31), (13, 155), (19, 457), (12, 18))
  var seen = Set<(Size, Size)>()
  for play in log.of_week(three_way((1, 24), (slots, songs), (0, 5))) {
    if play.category == 1 { seen.add((play.song, play.hour)) }
  }

  rotation = steady(slots, songs)
  every_hour: List<Size> = List.filled_by(24, hour => hour)
  var stuck = 0
  for song, airplay in by_song(rotation) {
    daily =
      every_hour.filter(hour => [0, 1, 2, 3, 4, 5, 6].all(day => seen.has((song, day * 24 + hour))))
    expect airplay.daily_hours() == daily
    stuck += Int(not daily.is_empty())
  }

  expect stuck > 0 and stuck_songs(rotation) == stuck
}

test "a list that waits overnight is stuck if it fits the day's 85 turns" {
  expect stuck_songs(by_day(17)) == 17 and stuck_songs(by_day(20)) == 0
  expect by_song(by_day(17))[0].daily_hours() == [5, 8, 11, 15, 18]
}
