// A same-hour repeat is a play whose song had that hour on an earlier day too.
import ./mix { Mix }
import ./rotation { Rotation, hours_in_day, hours_in_week }

// How many days back to look. Nothing came before Monday, so six reaches all of the week.
pub table LookBack | days: Size | label: Str {
  day_before       | 1          | "the day before"
  whole_week       | 6          | "any earlier day"
}

// Whether the song plays in this hour of the week.
fn plays_in(rotation: Rotation, song: Size, hour: Size) -> Bool {
  require hour < hours_in_week
  claim result == any turn in 0..rotation.turns_in_week() {
    turn / rotation.slots == hour and rotation.song_at(turn) == song
  }

  for turn in hour * rotation.slots..(hour + 1) * rotation.slots {
    if rotation.song_at(turn) == song { return true }
  }

  false
}

pub fn is_repeat(rotation: Rotation, turn: Size, look_back: LookBack) -> Bool {
  require turn < rotation.turns_in_week()
  claim result == any days_ago in 1..=look_back.days {
    earlier = turn / rotation.slots - days_ago * 24
    earlier >= 0 and plays_in(rotation, rotation.song_at(turn), earlier)
  }

  hour = turn / rotation.slots
  for days_ago in 1..=min(look_back.days, hour / hours_in_day) {
    if plays_in(rotation, rotation.song_at(turn), hour - days_ago * hours_in_day) { return true }
  }

  false
}

// Whether each of the week's turns is a repeat. The chart draws these, and the figures count them.
pub fn marks(rotation: Rotation, look_back: LookBack) -> List<Bool> {
  claim result.size == rotation.turns_in_week()
  claim every turn, mark in result { mark == is_repeat(rotation, turn, look_back) }

  List.filled_by(rotation.turns_in_week(), turn => is_repeat(rotation, turn, look_back))
}

pub fn count(rotation: Rotation, look_back: LookBack) -> Size {
  claim result
    == range_list(0, rotation.turns_in_week()).count(turn => is_repeat(rotation, turn, look_back))

  marks(rotation, look_back).count(mark => mark)
}

pub fn total(mix: Mix, look_back: LookBack) -> Int {
  mix.categories.sum(category => count(category.rotation(), look_back))
}
