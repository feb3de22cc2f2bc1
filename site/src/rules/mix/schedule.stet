// Which clock has each hour of the week, and the rotation that this gives each list.
part of mix

// Every hour of the week has exactly one clock. It's a daypart's just if that covers the hour.
pub fn Mix.daypart_at(self, hour: Size) -> Size? {
  require hour < hours_in_week
  claim @has_clock(result)
  claim every index, it in @dayparts { it.times.covers(hour) == (result == index) }

  for index, it in @dayparts {
    if it.times.has_hour(hour) { return index }
  }

  none
}

pub fn Mix.has_clock(self, owner: Size?) -> Bool {
  if owner is some(index) { index < @dayparts.size } else { true }
}

pub fn Mix.clock_of(self, owner: Size?) -> read Clock {
  require @has_clock(owner)

  if owner is some(index) { @dayparts[index].clock } else { @usual }
}

pub fn Mix.clock_name(self, owner: Size?) -> Str {
  require @has_clock(owner)

  if owner is some(index) { @dayparts[index].name } else { daypart.usual_name }
}

pub fn Mix.clock_at(self, hour: Size) -> read Clock {
  require hour < hours_in_week
  claim result.shares.size == @categories.size
  claim every it in @dayparts { not it.times.covers(hour) or result == it.clock }
  claim result == @usual or any it in @dayparts { it.times.covers(hour) }

  @clock_of(@daypart_at(hour))
}

pub fn Mix.rotations(self) -> List<Rotation> {
  claim result.size == @categories.size
  claim every index, it in result { it == @rotation(index) }

  List.filled_by(@categories.size, index => @rotation(index))
}

pub fn Mix.rotation(self, index: Size) -> Rotation {
  require index < @categories.size
  claim result.songs == @categories[index].songs
  claim every hour in 0..168 { result.slots_in(hour) == @clock_at(hour).shares[index] }

  Rotation { pace: Pace.from(@shares_of(index)), songs: @categories[index].songs }
}

// A category's slots in each hour of the week.
fn Mix.shares_of(self, index: Size) -> List<Share> {
  require index < @categories.size
  claim result.size == 168
  claim every hour, share in result { share == @clock_at(hour).shares[index] }

  List.filled_by(hours_in_week, hour => @clock_at(hour).shares[index])
}
