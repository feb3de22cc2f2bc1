// What one listener hears in the week. They hear a song if it starts while they're listening.
import ./habits { Habit }
import ./log { Play }
import ./mix { Mix }

// `times` is 1 when they first hear a song, 2 at its first repeat, and so on.
pub data Hearing { play: Play, times: Int }

pub type Diary { pub readonly hearings: List<Hearing> }
  claim every at, hearing in @hearings {
    hearing.times == 1 + times_heard(@hearings[..at], hearing.play)
  }

spec fn is_same_song(one: Play, other: Play) -> Bool {
  one.category == other.category and one.song == other.song
}

spec fn times_heard(hearings: [Hearing], play: Play) -> Int {
  hearings.count(hearing => is_same_song(hearing.play, play))
}

fn song_of(play: Play) -> (Size, Size) { (play.category, play.song) }

pub fn keep(habit: Habit, plays: [Play]) -> Diary {
  // This spells out when a play starts, so that it checks `Play.start` too.
  claim result.hearings.map(hearing => hearing.play)
    == plays.filter(play => habit.covers(play.hour * 60 + play.minute))

  Diary { hearings: numbered(plays.filter(play => habit.is_listening(play.start()))) }
}

// The log rounds a song's start down to the minute, which never moves it into a spell or out of
// one. A play really starts `slot * 60 / slots` minutes into its hour.
pub proof fn rounding_changes_no_hearing(mix: Mix, plays: [Play], at: Size, from: Size, to: Size) {
  require plays == log.of_week(mix) and at < plays.size

  spec play = plays[at]
  spec slots = mix.clock_at(play.hour).slots
  claim (from <= play.hour * 60 + play.minute < to)
    == (from * slots <= (play.hour * slots + play.slot) * 60 < to * slots)
}

fn numbered(heard: [Play]) -> List<Hearing> {
  claim result.size == heard.size
  claim every at, hearing in result {
    hearing.play == heard[at] and hearing.times == 1 + times_heard(result[..at], hearing.play)
  }

  var counts = Map<(Size, Size), Int>(), hearings = List<Hearing>()
  for at, play in heard {
    invariant every song: (Size, Size) {
      (counts.get(song) else 0) == hearings.count(it => song_of(it.play) == song)
    }

    times = (counts.get(song_of(play)) else 0) + 1
    counts[song_of(play)] = times
    hearings.push(Hearing { play, times })
  }

  hearings
}

pub fn Diary.repeats(self) -> Int {
  claim result == @hearings.count(hearing => hearing.times != 1)

  @hearings.count(hearing => hearing.times > 1)
}

// The share of what they hear that's a repeat, to the nearest percent. A half rounds up.
pub fn Diary.percent_repeats(self) -> Int {
  claim 0 <= result <= 100
  claim if @repeats() == 0 {
    result == 0
  } else {
    -@hearings.size < 2 * (result * @hearings.size - 100 * @repeats()) <= @hearings.size
  }

  if @hearings.is_empty() { return 0 }
  (@repeats() * 100 + @hearings.size / 2) / @hearings.size
}

// The last hearing of each song that they hear more than once, with the most heard first.
pub fn Diary.most_heard(self) -> List<Hearing> {
  claim every it in result { it.times > 1 and it.times == times_heard(@hearings, it.play) }
  claim every hearing in @hearings {
    hearing.times == 1 or any it in result { is_same_song(it.play, hearing.play) }
  }

  claim result.all_distinct(it => song_of(it.play))
  claim every at in 1..result.size { result[at - 1].times >= result[at].times }

  var latest = Map<(Size, Size), Hearing>()
  for at, hearing in @hearings {
    invariant every song, it in latest {
      song == song_of(it.play)
        and it.times > 1
        and it.times == times_heard(@hearings[..at], it.play)
    }

    invariant every it in @hearings[..at] { it.times == 1 or latest.has(song_of(it.play)) }

    if hearing.times > 1 { latest[song_of(hearing.play)] = hearing }
  }

  latest.values().sorted_by(hearing => -hearing.times)
}
