// One category's list, played in a loop from midnight on Monday.
//
// A song is its place in the list. A turn is one of the category's plays, counted from the start of
// the week. Songs, turns, days and hours all count from 0.

pub const days_in_week = 7
pub const hours_in_day = 24
pub const hours_in_week = days_in_week * hours_in_day

// Twenty songs of three minutes fill an hour.
pub const max_slots = 20
pub const max_songs = 999

pub type Share = Int where 0 <= it <= max_slots
pub type ListSize = Int where 1 <= it <= max_songs, "A list has from 1 to 999 songs."

pub data Rotation { slots: Share, songs: ListSize }

pub fn Rotation.turns_in_week(self) -> Size {
  claim result == @slots * 7 * 24

  @slots * hours_in_week
}

pub fn Rotation.song_at(self, turn: Size) -> Size {
  claim result < @songs and (turn - result) % @songs == 0

  turn % @songs
}

// Whether the song has a turn in this hour of the week.
pub spec fn Rotation.has_turn(self, song: Int, hour: Int) -> Bool {
  any turn in 0..@turns_in_week() { turn / @slots == hour and @song_at(turn) == song }
}

// The average wait for a song to come back, to the nearest minute. It's none for a list that has no
// slots, and so never plays.
pub fn Rotation.turnover_minutes(self) -> Int? {
  claim (result is none) == (@slots == 0)
  claim if result is some(minutes) { -@slots <= 2 * (minutes * @slots - @songs * 60) <= @slots }

  if @slots == 0 { return none }
  (@songs * 60 + @slots / 2) / @slots
}

// Between two plays of one song, any other song on the list has a turn.
pub proof fn others_play_first(rotation: Rotation, first: Size, again: Size, other: Size) {
  require first < again and rotation.song_at(first) == rotation.song_at(again)
  require other < rotation.songs and other != rotation.song_at(first)
  claim any turn in first + 1..again { rotation.song_at(turn) == other }

  // It comes either later in this lap of the list, or else earlier in the next.
  laps = first / rotation.songs + if other > rotation.song_at(first) { 0 } else { 1 }
  its_turn = laps * rotation.songs + other
  prove first < its_turn < again and rotation.song_at(its_turn) == other
}
