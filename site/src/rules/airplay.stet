// What the week holds for each song on a list.
import ./calendar { days_in_week, hours_in_day }
import ./log { Play }
import ./mix { Mix }
import ./rotation { Rotation }

part proofs/airplay

// `hours` are the hours of the week in which the song plays, each once.
pub type Airplay { pub readonly plays: Size = 0, pub readonly hours: List<Size> = [] }
  claim are_in_order(@hours)

spec fn are_in_order(hours: [Size]) -> Bool {
  every at, hour in hours {
    hour < 168 and every earlier in 0..at { hours[earlier] < hour }
  }
}

// Returns the airplay of every song, in the list's order.
pub fn by_song(rotation: Rotation) -> List<Airplay> {
  claim never panics
  claim result.size == rotation.songs
  claim every song, airplay in result {
    airplay.plays
      == range_list(0, rotation.turns_in_week()).count(turn => turn % rotation.songs == song)
  }

  claim every song, airplay in result {
    every hour: Size { airplay.hours.has(hour) == rotation.has_turn(song, hour) }
  }

  var songs = List.filled(rotation.songs, Airplay {})
  for turn in 0..rotation.turns_in_week() {
    invariant every it in songs { it.plays <= turn }
    invariant every place, it in songs {
      it.plays == range_list(0, turn).count(earlier => earlier % rotation.songs == place)
    }

    invariant every it in songs {
      every reached in it.hours { rotation.turns_before(reached) <= turn }
    }

    invariant every place, it in songs {
      every reached: Size {
        it.hours.has(reached) == any earlier in 0..turn {
          rotation.hour_of(earlier) == reached and rotation.song_at(earlier) == place
        }
      }
    }

    edit song = songs[rotation.song_at(turn)]
    song.plays += 1
    hour = rotation.hour_of(turn)
    if song.hours.last() != hour { song.hours.push(hour) }
  }

  songs
}

// The hours of the day that the song reaches on any day.
pub fn Airplay.hours_reached(self) -> List<Size> {
  claim are_in_order(result)
  claim every hour: Size {
    result.has(hour) == (hour < 24 and any day in 0..7 { @hours.has(day * 24 + hour) })
  }

  @hours_on(1)
}

// The hours of the day at which the song lands on all seven days.
pub fn Airplay.daily_hours(self) -> List<Size> {
  claim are_in_order(result)
  claim every hour: Size {
    result.has(hour) == (hour < 24 and every day in 0..7 { @hours.has(day * 24 + hour) })
  }

  @hours_on(days_in_week)
}

fn Airplay.hours_on(self, least_days: Size) -> List<Size> {
  claim are_in_order(result)
  claim every hour: Size {
    result.has(hour) == (hour < 24 and days_with(@hours, hour) >= least_days)
  }

  var days = [0; hours_in_day], found = List<Size>()
  for at, hour in @hours {
    invariant every it in 0..24 {
      days[it] == @hours[..at].count(reached => reached % 24 == it)
    }

    days[hour % hours_in_day] += 1
  }

  prove every hour in 0..24 { days[hour] == days_with(@hours, hour) } by {
    each_day_counts_once(@hours, hour)
  }

  for hour in 0..hours_in_day {
    if days[hour] >= least_days { found.push(hour) }
  }

  found
}

// On how many days these hours of the week include this hour of the day.
spec fn days_with(hours: [Size], hour: Size) -> Int {
  [0, 1, 2, 3, 4, 5, 6].count(day => hours.has(day * 24 + hour))
}

// How many songs land at some hour on every day of the week.
pub fn stuck_songs(rotation: Rotation) -> Size {
  claim result == range_list(0, rotation.songs).count(song => is_stuck(rotation, song))

  var stuck: Size = 0
  for song, airplay in by_song(rotation) {
    daily = airplay.daily_hours()
    prove every hour in 0..24 { daily.has(hour) == has_turn_daily(rotation, song, hour) }
    prove daily.is_empty() or (daily.has(daily[0]) and has_turn_daily(rotation, song, daily[0]))
    prove is_stuck(rotation, song) == not daily.is_empty()
    if not daily.is_empty() { stuck += 1 }
  }

  stuck
}

spec fn is_stuck(rotation: Rotation, song: Int) -> Bool {
  opaque
  any hour in 0..24 { has_turn_daily(rotation, song, hour) }
}

spec fn has_turn_daily(rotation: Rotation, song: Int, hour: Size) -> Bool {
  every day in 0..7 { rotation.has_turn(song, day * 24 + hour) }
}

// Whether the log has this song in this hour of the day, on all seven days.
spec fn lands_daily(plays: [Play], category: Size, song: Int, hour: Size) -> Bool {
  every day in 0..7 { log.has_play(plays, category, song, day * 24 + hour) }
}

// A song's daily hours are just those at which the log has it every day.
pub proof fn daily_hours_are_the_logs(mix: Mix, plays: [Play], category: Size, song: Size) {
  require plays == log.of_week(mix) and category < mix.categories.size
  require song < mix.categories[category].songs

  spec rotation = mix.rotation(category)
  spec airplay = by_song(rotation)[song]
  claim every hour in 0..168 {
    airplay.hours.has(hour) == log.has_play(plays, category, song, hour)
  }

  claim every hour in 0..24 {
    airplay.daily_hours().has(hour) == lands_daily(plays, category, song, hour)
  }

  turns_are_the_logs(mix, plays, category, song)
}

// The headline counts just the songs that the log has at some one hour every day.
pub proof fn stuck_songs_are_the_logs(mix: Mix, plays: [Play], category: Size) {
  require plays == log.of_week(mix) and category < mix.categories.size

  spec rotation = mix.rotation(category)
  claim stuck_songs(rotation) == range_list(0, rotation.songs)
    .count(song => any hour in 0..24 { lands_daily(plays, category, song, hour) })

  prove every song in 0..rotation.songs {
    is_stuck(rotation, song) == any hour in 0..24 { lands_daily(plays, category, song, hour) }
  } by {
    turns_are_the_logs(mix, plays, category, song)
  }
}
