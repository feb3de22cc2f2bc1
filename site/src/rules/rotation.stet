// One category's list, played in a loop from midnight on Monday.
//
// A song is its place in the list. A turn is one of the category's plays, counted from the start of
// the week. Songs, turns, days and hours all count from 0.
import ./calendar { hours_in_day, hours_in_week }

// Twenty songs of three minutes fill an hour.
pub const max_slots = 20
pub const max_songs = 999

pub type Share = Int where 0 <= it <= max_slots
pub type ListSize = Int where 1 <= it <= max_songs, "A list has from 1 to 999 songs."

// How a category's turns fall across the week. `starts` has the number of turns before each hour,
// and then the week's total.
pub type Pace { pub readonly starts: List<Size> }
  claim @starts.size == 169 and @starts[0] == 0
  claim every hour, start in @starts {
    start <= hour * 20 and every earlier in 0..hour { @starts[earlier] <= start }
  }

// `shares` has the category's slots in each hour of the week.
pub fn Pace.from(shares: [Share]) -> Pace {
  require shares.size == hours_in_week
  claim every hour, share in shares { result.starts[hour + 1] == result.starts[hour] + share }

  var starts: List<Size> = [0]
  for hour, share in shares { starts.push(starts[hour] + share) }
  Pace { starts }
}

pub data Rotation { pace: Pace, songs: ListSize }

pub fn Rotation.turns_before(self, hour: Size) -> Size {
  require hour <= hours_in_week

  @pace.starts[hour]
}

pub fn Rotation.turns_in_week(self) -> Size { @turns_before(hours_in_week) }

pub fn Rotation.slots_in(self, hour: Size) -> Size {
  require hour < hours_in_week

  @turns_before(hour + 1) - @turns_before(hour)
}

pub fn Rotation.hour_of(self, turn: Size) -> Size {
  require turn < @turns_in_week()
  claim result < 168 and @turns_before(result) <= turn < @turns_before(result + 1)

  @pace.starts.partition_point(start => start <= turn) - 1
}

pub fn Rotation.song_at(self, turn: Size) -> Size {
  claim result < @songs and (turn - result) % @songs == 0

  turn % @songs
}

// Whether the song has a turn in this hour of the week.
pub spec fn Rotation.has_turn(self, song: Int, hour: Int) -> Bool {
  any turn in 0..@turns_in_week() { @hour_of(turn) == hour and @song_at(turn) == song }
}

// The list's slots an hour, if they're the same all week.
pub fn Rotation.steady_slots(self) -> Size? {
  claim every slots: Size {
    (result == slots) == every hour in 0..168 { @slots_in(hour) == slots }
  }

  for hour in 1..hours_in_week {
    if @slots_in(hour) != @slots_in(0) { return none }
  }

  @slots_in(0)
}

// Whether two hours have as many turns, and start with the same song.
fn Rotation.starts_alike(self, one: Size, other: Size) -> Bool {
  @slots_in(one) == @slots_in(other)
    and @song_at(@turns_before(one)) == @song_at(@turns_before(other))
}

pub fn Rotation.copies_monday(self) -> Bool {
  claim result == every hour in 24..168 { @starts_alike(hour, hour % 24) }

  for hour in hours_in_day..hours_in_week {
    if not @starts_alike(hour, hour % hours_in_day) { return false }
  }

  true
}

// The week's average wait for a song to come back, to the nearest minute. It's none for a list that
// never plays.
pub fn Rotation.turnover_minutes(self) -> Int? {
  claim (result is none) == (@turns_in_week() == 0)
  claim if result is some(minutes) {
    -@turns_in_week() < 2 * (minutes * @turns_in_week() - @songs * 168 * 60) <= @turns_in_week()
  }

  turns = @turns_in_week()
  if turns == 0 { return none }
  (@songs * hours_in_week * 60 + turns / 2) / turns
}

// Between two plays of one song, any other song on the list has a turn.
pub proof fn others_play_first(rotation: Rotation, first: Size, again: Size, other: Size) {
  require first < again and rotation.song_at(first) == rotation.song_at(again)
  require other < rotation.songs and other != rotation.song_at(first)
  claim any turn in first + 1..again { rotation.song_at(turn) == other }

  // It comes either later in this lap of the list, or else earlier in the next.
  laps = first / rotation.songs + if other > rotation.song_at(first) { 0 } else { 1 }
  its_turn = laps * rotation.songs + other
  prove first < its_turn < again and rotation.song_at(its_turn) == other
}

// If the days are said to copy Monday, each song has the same hours on all of them.
pub proof fn copied_days_match(rotation: Rotation, song: Size, hour: Size) {
  require rotation.copies_monday() and hour < 168
  claim rotation.has_turn(song, hour) == rotation.has_turn(song, hour % 24)

  // Monday has this hour's songs.
  has_the_same_songs(rotation, song, hour, hour % 24)

  // And this hour has Monday's.
  has_the_same_songs(rotation, song, hour % 24, hour)
}

proof fn has_the_same_songs(rotation: Rotation, song: Size, one: Size, other: Size) {
  require one < 168 and other < 168 and rotation.starts_alike(one, other)
  claim if rotation.has_turn(song, one) { rotation.has_turn(song, other) }

  spec shift = rotation.turns_before(other) - rotation.turns_before(one)
  prove every turn in rotation.turns_before(one)..rotation.turns_before(one + 1) {
    if rotation.song_at(turn) == song { rotation.has_turn(song, other) }
  } by {
    keeps_in_step(
      rotation.turns_before(one),
      rotation.turns_before(other),
      turn - rotation.turns_before(one),
      rotation.songs,
    )
    prove rotation.song_at(turn + shift) == song
  }
}

proof fn keeps_in_step(one: Size, other: Size, steps: Size, songs: ListSize) {
  require one % songs == other % songs
  claim (one + steps) % songs == (other + steps) % songs
}
