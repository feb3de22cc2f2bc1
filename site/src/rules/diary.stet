// What one listener hears in the week. They hear a song if it starts while they're listening.
import ./habits { Habit }
import ./log { Play }

// `times` is 1 when they first hear a song, 2 at its first repeat, and so on.
pub data Hearing { play: Play, times: Int }

pub data Diary { hearings: List<Hearing> }

fn song_of(play: Play) -> (Size, Size) { (play.category, play.song) }

pub fn keep(habit: Habit, plays: [Play]) -> Diary {
  Diary {
    hearings: numbered(plays.filter(play => habit.is_listening(play.hour * 60 + play.minute))),
  }
}

fn numbered(heard: [Play]) -> List<Hearing> {
  claim result.size == heard.size
  claim every at, hearing in result {
    hearing.play == heard[at] and hearing.times == 1 + times_in(heard[..at], song_of(heard[at]))
  }

  var counts = Map<(Size, Size), Int>(), hearings = List<Hearing>()
  for at, play in heard {
    invariant every song: (Size, Size) { (counts.get(song) else 0) == times_in(heard[..at], song) }

    times = (counts.get(song_of(play)) else 0) + 1
    counts[song_of(play)] = times
    hearings.push(Hearing { play, times })
  }

  hearings
}

spec fn times_in(heard: [Play], song: (Size, Size)) -> Int {
  heard.count(play => song_of(play) == song)
}

pub fn Diary.repeats(self) -> Int { @hearings.count(hearing => hearing.times > 1) }

// The share of what they hear that's a repeat, to the nearest percent.
pub fn Diary.percent_repeats(self) -> Int {
  if @hearings.is_empty() { return 0 }
  (@repeats() * 100 + @hearings.size / 2) / @hearings.size
}

// The last hearing of each song that they hear more than once, with the most heard first.
pub fn Diary.most_heard(self) -> List<Hearing> {
  var latest = Map<(Size, Size), Hearing>()
  for hearing in @hearings {
    if hearing.times > 1 { latest[song_of(hearing.play)] = hearing }
  }

  latest.values().sorted_by(hearing => -hearing.times)
}
