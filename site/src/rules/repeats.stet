// A same-hour repeat is a play whose song had that hour on an earlier day too.
import ./calendar { hours_in_day, hours_in_week }
import ./log { Play }
import ./mix { Mix }
import ./rotation { Rotation }

part proofs/repeats

// How many days back to look. Nothing came before Monday, so six reaches all of the week.
pub table LookBack | days: Size | label: Str {
  day_before       | 1          | "the day before"
  whole_week       | 6          | "any earlier day"
}

pub fn LookBack.other(self) -> LookBack {
  if self == :day_before { :whole_week } else { :day_before }
}

// What a repeat is, as someone would find it by reading the log.
pub spec fn is_repeat_in(plays: [Play], play: Play, look_back: LookBack) -> Bool {
  any earlier in plays {
    gap = play.hour - earlier.hour
    earlier.category == play.category
      and earlier.song == play.song
      and if look_back == :day_before { gap == 24 } else { gap > 0 and gap % 24 == 0 }
  }
}

// Whether the song plays in this hour of the week.
fn plays_in(rotation: Rotation, song: Size, hour: Size) -> Bool {
  require hour < hours_in_week
  claim result == rotation.has_turn(song, hour)

  for turn in rotation.turns_before(hour)..rotation.turns_before(hour + 1) {
    if rotation.song_at(turn) == song { return true }
  }

  false
}

pub fn is_repeat(rotation: Rotation, turn: Size, look_back: LookBack) -> Bool {
  require turn < rotation.turns_in_week()
  claim result == any days_ago in 1..=look_back.days {
    earlier = rotation.hour_of(turn) - days_ago * 24
    earlier >= 0 and plays_in(rotation, rotation.song_at(turn), earlier)
  }

  hour = rotation.hour_of(turn)
  for days_ago in 1..=min(look_back.days, hour / hours_in_day) {
    if plays_in(rotation, rotation.song_at(turn), hour - days_ago * hours_in_day) { return true }
  }

  false
}

// Whether each of the week's turns is a repeat. The chart draws these, and the figures count them.
pub fn marks(rotation: Rotation, look_back: LookBack) -> List<Bool> {
  claim result.size == rotation.turns_in_week()
  claim every turn, mark in result { mark == is_repeat(rotation, turn, look_back) }

  List.filled_by(rotation.turns_in_week(), turn => is_repeat(rotation, turn, look_back))
}

pub fn count(rotation: Rotation, look_back: LookBack) -> Size {
  claim result
    == range_list(0, rotation.turns_in_week()).count(turn => is_repeat(rotation, turn, look_back))

  marks(rotation, look_back).count(mark => mark)
}

pub fn total(mix: Mix, look_back: LookBack) -> Int {
  spec plays = log.of_week(mix)
  claim result == plays.count(play => is_repeat_in(plays, play, look_back))

  proof total_is_the_logs(mix, plays, look_back, mix.categories.size)
  mix.rotations().sum(it => count(it, look_back))
}

// A play is marked just if it's a repeat in the log, and a category's count is of those plays.
pub proof fn count_is_the_logs(mix: Mix, plays: [Play], category: Size, look_back: LookBack) {
  require plays == log.of_week(mix) and category < mix.categories.size

  spec rotation = mix.rotation(category)
  claim every play in plays {
    if play.category == category {
      is_repeat(rotation, play.turn, look_back) == is_repeat_in(plays, play, look_back)
    }
  }

  claim count(rotation, look_back)
    == plays.count(play => play.category == category and is_repeat_in(plays, play, look_back))

  // The log follows the rotation, so what's true of one is true of the other.
  log.follows_each_rotation(mix, plays, category)
  prove every at, play in plays {
    if play.category == category {
      is_repeat(rotation, play.turn, look_back) == is_repeat_in(plays, play, look_back)
    }
  } by {
    mark_agrees(plays, at, rotation, look_back)
  }

  counts_agree(plays, category, marks(rotation, look_back), look_back, plays.size)
}
