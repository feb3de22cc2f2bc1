// What the week holds for each song on a list.
import ./repeats { LookBack }
import ./rotation { Rotation, days_in_week, hours_in_day }

// `hours` are the hours of the week in which the song plays, each once.
pub data Airplay { plays: Size = 0, repeats: Size = 0, hours: List<Size> = [] }

// Returns the airplay of every song, in the list's order.
pub fn by_song(rotation: Rotation, look_back: LookBack) -> List<Airplay> {
  claim result.size == rotation.songs

  var songs = List.filled(rotation.songs, Airplay {})
  for turn, is_repeat in repeats.marks(rotation, look_back) {
    edit song = songs[rotation.song_at(turn)]
    song.plays += 1
    song.repeats += Int(is_repeat)
    hour = turn / rotation.slots
    if song.hours.last() != hour { song.hours.push(hour) }
  }

  songs
}

// The hours of the day that the song reaches on any day.
pub fn Airplay.hours_reached(self) -> List<Size> { @hours_on(1) }

// The hours of the day at which the song lands on all seven days.
pub fn Airplay.daily_hours(self) -> List<Size> { @hours_on(days_in_week) }

fn Airplay.hours_on(self, least_days: Size) -> List<Size> {
  var days = [0; hours_in_day], found = List<Size>()
  for hour in @hours { days[hour % hours_in_day] += 1 }
  for hour in 0..hours_in_day {
    if days[hour] >= least_days { found.push(hour) }
  }

  found
}

// How many songs land at some hour on every day of the week.
pub fn stuck_songs(rotation: Rotation) -> Size {
  by_song(rotation, :day_before).count(song => not song.daily_hours().is_empty())
}
