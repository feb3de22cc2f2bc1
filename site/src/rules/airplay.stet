// What the week holds for each song on a list.
import ./calendar { days_in_week, hours_in_day }
import ./log { Play }
import ./mix { Mix }
import ./repeats { LookBack }
import ./rotation { Rotation }

// `hours` are the hours of the week in which the song plays, each once.
pub type Airplay {
  pub readonly plays: Size = 0,
  pub readonly repeats: Size = 0,
  pub readonly hours: List<Size> = [],
}
  claim are_in_order(@hours)

spec fn are_in_order(hours: [Size]) -> Bool {
  every at, hour in hours {
    hour < 168 and every earlier in 0..at { hours[earlier] < hour }
  }
}

// Returns the airplay of every song, in the list's order.
pub fn by_song(rotation: Rotation, look_back: LookBack) -> List<Airplay> {
  claim never panics
  claim result.size == rotation.songs
  claim every song, airplay in result {
    airplay.plays
      == range_list(0, rotation.turns_in_week()).count(turn => turn % rotation.songs == song)
  }

  claim every song, airplay in result {
    every hour: Size { airplay.hours.has(hour) == rotation.has_turn(song, hour) }
  }

  var songs = List.filled(rotation.songs, Airplay {})
  for turn, is_repeat in repeats.marks(rotation, look_back) {
    invariant songs.size == rotation.songs
    invariant every it in songs { it.repeats <= it.plays <= turn }
    invariant every place, it in songs {
      it.plays == range_list(0, turn).count(earlier => earlier % rotation.songs == place)
    }

    invariant every it in songs {
      every reached in it.hours { rotation.turns_before(reached) <= turn }
    }

    invariant every place, it in songs {
      every reached: Size {
        it.hours.has(reached) == any earlier in 0..turn {
          rotation.hour_of(earlier) == reached and rotation.song_at(earlier) == place
        }
      }
    }

    edit song = songs[rotation.song_at(turn)]
    song.plays += 1
    song.repeats += Int(is_repeat)
    hour = rotation.hour_of(turn)
    if song.hours.last() != hour { song.hours.push(hour) }
  }

  songs
}

// The hours of the day that the song reaches on any day.
pub fn Airplay.hours_reached(self) -> List<Size> {
  claim are_in_order(result)
  claim every hour: Size {
    result.has(hour) == (hour < 24 and any day in 0..7 { @hours.has(day * 24 + hour) })
  }

  @hours_on(1)
}

// The hours of the day at which the song lands on all seven days.
pub fn Airplay.daily_hours(self) -> List<Size> {
  claim are_in_order(result)
  claim every hour: Size {
    result.has(hour) == (hour < 24 and every day in 0..7 { @hours.has(day * 24 + hour) })
  }

  @hours_on(days_in_week)
}

fn Airplay.hours_on(self, least_days: Size) -> List<Size> {
  claim are_in_order(result)
  claim every hour: Size {
    result.has(hour) == (hour < 24 and days_with(@hours, hour) >= least_days)
  }

  var days = [0; hours_in_day], found = List<Size>()
  for at, hour in @hours {
    invariant every it in 0..24 {
      days[it] == @hours[..at].count(reached => reached % 24 == it)
    }

    days[hour % hours_in_day] += 1
  }

  prove every hour in 0..24 { days[hour] == days_with(@hours, hour) } by {
    each_day_counts_once(@hours, hour)
  }

  for hour in 0..hours_in_day {
    if days[hour] >= least_days { found.push(hour) }
  }

  found
}

// On how many days these hours of the week include this hour of the day.
spec fn days_with(hours: [Size], hour: Size) -> Int {
  [0, 1, 2, 3, 4, 5, 6].count(day => hours.has(day * 24 + hour))
}

proof fn each_day_counts_once(hours: [Size], hour: Size) {
  require are_in_order(hours) and hour < 24
  claim hours.count(reached => reached % 24 == hour) == days_with(hours, hour)

  if hours.size > 0 { each_day_counts_once(hours[..hours.size - 1], hour) }
}

// Whether these two plays are of one song on the category's list.
spec fn is_return(plays: [Play], category: Size, first: Size, again: Size) -> Bool {
  plays[first].category == category
    and plays[again].category == category
    and plays[first].song == plays[again].song
}

spec fn is_a_wait(plays: [Play], category: Size, minutes: Int) -> Bool {
  any again in 0..plays.size {
    any first in 0..again {
      is_return(plays, category, first, again)
        and plays[again].start() - plays[first].start() == minutes
    }
  }
}

// No song that returns before `end` has waited less than this.
spec fn is_within_each_wait(plays: [Play], category: Size, wait: Int?, end: Int) -> Bool {
  every again in 0..end {
    every first in 0..again {
      if is_return(plays, category, first, again) {
        wait is some(minutes) and minutes <= plays[again].start() - plays[first].start()
      }
    }
  }
}

// The fewest minutes between two plays of one song, or none if no song plays twice.
pub fn soonest_return(plays: [Play], category: Size) -> Int? {
  claim if result is some(minutes) { is_a_wait(plays, category, minutes) }
  claim if log.is_in_time_order(plays) { is_within_each_wait(plays, category, result, plays.size) }

  var latest = Map<Size, Size>(), soonest: Int? = none
  for at, play in plays {
    invariant every song, last in latest {
      last < at and plays[last].category == category and plays[last].song == song
    }

    invariant every earlier in 0..at {
      if plays[earlier].category == category {
        latest.get(plays[earlier].song) is some(last) and earlier <= last
      }
    }

    if play.category != category { continue }
    if latest.get(play.song) is some(before) {
      wait = play.start() - plays[before].start()
      soonest = min(wait, soonest else wait)
    }

    latest[play.song] = at
  }

  soonest
}

// How many songs land at some hour on every day of the week.
pub fn stuck_songs(rotation: Rotation) -> Size {
  claim result == range_list(0, rotation.songs).count(song => is_stuck(rotation, song))

  var stuck: Size = 0
  for song, airplay in by_song(rotation, :day_before) {
    daily = airplay.daily_hours()
    prove every hour in 0..24 { daily.has(hour) == has_turn_daily(rotation, song, hour) }
    prove daily.is_empty() or (daily.has(daily[0]) and has_turn_daily(rotation, song, daily[0]))
    prove is_stuck(rotation, song) == not daily.is_empty()
    if not daily.is_empty() { stuck += 1 }
  }

  stuck
}

spec fn is_stuck(rotation: Rotation, song: Int) -> Bool {
  opaque
  any hour in 0..24 { has_turn_daily(rotation, song, hour) }
}

spec fn has_turn_daily(rotation: Rotation, song: Int, hour: Size) -> Bool {
  every day in 0..7 { rotation.has_turn(song, day * 24 + hour) }
}

// Whether the log has this song in this hour of the day, on all seven days.
spec fn lands_daily(plays: [Play], category: Size, song: Int, hour: Size) -> Bool {
  every day in 0..7 { log.has_play(plays, category, song, day * 24 + hour) }
}

// A song's daily hours are just those at which the log has it every day.
pub proof fn daily_hours_are_the_logs(
  mix: Mix,
  plays: [Play],
  category: Size,
  song: Size,
  look_back: LookBack,
) {
  require plays == log.of_week(mix) and category < mix.categories.size
  require song < mix.categories[category].songs

  spec rotation = mix.rotation(category)
  spec airplay = by_song(rotation, look_back)[song]
  claim every hour in 0..168 {
    airplay.hours.has(hour) == log.has_play(plays, category, song, hour)
  }

  claim every hour in 0..24 {
    airplay.daily_hours().has(hour) == lands_daily(plays, category, song, hour)
  }

  // The log follows the rotation, so what's true of one is true of the other.
  log.follows_each_rotation(mix, plays, category)
  prove every hour in 0..168 {
    airplay.hours.has(hour) == log.has_play(plays, category, song, hour)
  } by {
    log.has_play_for_each_turn(plays, category, rotation, song, hour)
  }
}

// The headline counts just the songs that the log has at some one hour every day.
pub proof fn stuck_songs_are_the_logs(mix: Mix, plays: [Play], category: Size) {
  require plays == log.of_week(mix) and category < mix.categories.size

  spec rotation = mix.rotation(category)
  claim stuck_songs(rotation) == range_list(0, rotation.songs)
    .count(song => any hour in 0..24 { lands_daily(plays, category, song, hour) })

  // The log follows the rotation, so what's true of one is true of the other.
  log.follows_each_rotation(mix, plays, category)
  prove every song in 0..rotation.songs {
    is_stuck(rotation, song) == any hour in 0..24 { lands_daily(plays, category, song, hour) }
  } by {
    prove every hour in 0..168 {
      rotation.has_turn(song, hour) == log.has_play(plays, category, song, hour)
    } by {
      log.has_play_for_each_turn(plays, category, rotation, song, hour)
    }
  }
}
