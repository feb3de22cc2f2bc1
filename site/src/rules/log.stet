// The log has every song that the station plays in the week, in order.
import ./calendar { hours_in_week }
import ./clock { Clock }
import ./mix { Mix }
import ./rotation { Rotation }

// `hour` counts from the start of the week, and `slot` and `minute` from the start of that hour.
pub data Play { hour: Size, slot: Size, minute: Size, category: Size, turn: Size, song: Size }

// The minute of the week in which it starts.
pub fn Play.start(self) -> Int { @hour * 60 + @minute }

pub spec fn is_in_time_order(plays: [Play]) -> Bool {
  every at, play in plays {
    every earlier in 0..at { plays[earlier].start() < play.start() }
  }
}

pub spec fn turns_taken(plays: [Play], category: Size) -> Int {
  plays.count(play => play.category == category)
}

// Each play is its category's next turn, and has the song for that turn.
spec fn is_in_rotation(mix: Mix, plays: [Play]) -> Bool {
  every at, play in plays {
    play.category < mix.categories.size
      and play.turn == turns_taken(plays[..at], play.category)
      and play.song == mix.rotation(play.category).song_at(play.turn)
  }
}

// The chart and the suggestions work from a Rotation alone, which says in which hour each turn
// comes. This says that the log agrees.
spec fn is_in_its_hour(mix: Mix, play: Play) -> Bool {
  if play.category >= mix.categories.size or play.hour >= 168 { return false }
  rotation = mix.rotation(play.category)
  rotation.turns_before(play.hour) <= play.turn < rotation.turns_before(play.hour + 1)
}

spec fn slots_before(mix: Mix, end: Size) -> Int {
  range_list(0, end).sum(hour => mix.clock_at(hour).slots)
}

// An hour's songs are all as long, and follow one another in its clock's order with no break.
pub spec fn is_on_its_clock(mix: Mix, play: Play) -> Bool {
  if play.hour >= 168 { return false }
  clock = mix.clock_at(play.hour)
  play.slot < clock.slots
    and play.category == clock.running_order()[play.slot]
    and play.minute == play.slot * 60 / clock.slots
}

pub fn of_week(mix: Mix) -> List<Play> {
  // It has every slot of every hour, in order.
  claim result.size == slots_before(mix, 168)
  claim every at, play in result {
    is_on_its_clock(mix, play) and at == slots_before(mix, play.hour) + play.slot
  }

  claim is_in_time_order(result)
  claim is_in_rotation(mix, result)
  claim every play in result { is_in_its_hour(mix, play) }
  claim every index in 0..mix.categories.size {
    turns_taken(result, index) == mix.rotation(index).turns_in_week()
  }

  rotations = mix.rotations()
  var plays = List<Play>()
  for hour in 0..hours_in_week {
    invariant plays.size == slots_before(mix, hour)
    invariant every at, play in plays {
      is_on_its_clock(mix, play) and at == slots_before(mix, play.hour) + play.slot
    }

    invariant every play in plays { play.start() < hour * 60 and is_in_its_hour(mix, play) }
    invariant is_in_time_order(plays)
    invariant is_in_rotation(mix, plays)
    invariant every index, it in rotations { turns_taken(plays, index) == it.turns_before(hour) }

    next = of_hour(mix.clock_at(hour), rotations, hour)
    prove every play in next { play.category < mix.categories.size }
    prove every play in next { is_on_its_clock(mix, play) }
    prove every play in next { is_in_its_hour(mix, play) }
    prove every at, play in next {
      turns_taken((plays + next)[..plays.size + at], play.category) == play.turn
    } by {
      prove (plays + next)[..plays.size + at] == plays + next[..at]
    }

    plays.extend(next)
  }

  plays
}

// Each list carries on from where the earlier hours left it.
fn of_hour(clock: Clock, rotations: [Rotation], hour: Size) -> List<Play> {
  require hour < hours_in_week and rotations.size == clock.shares.size
  claim result.size == clock.slots and is_in_time_order(result)
  claim every index, share in clock.shares { turns_taken(result, index) == share }
  claim every slot, play in result {
    play.hour == hour
      and play.slot == slot
      and play.minute == clock.start_minute(slot)
      and play.category == clock.running_order()[slot]
  }

  claim every slot, play in result {
    rotation = rotations[play.category]
    play.turn == rotation.turns_before(hour) + turns_taken(result[..slot], play.category)
      and play.turn < rotation.turns_before(hour) + clock.shares[play.category]
      and play.song == rotation.song_at(play.turn)
  }

  order = clock.running_order()
  var turns = rotations.map(it => it.turns_before(hour)), plays = List<Play>()
  for slot, category in order {
    invariant plays.size == slot and turns.size == rotations.size
    invariant every index, taken in turns {
      taken == rotations[index].turns_before(hour) + order[..slot].count_of(index)
        and turns_taken(plays, index) == order[..slot].count_of(index)
    }

    turn = turns[category]
    song = rotations[category].song_at(turn)
    plays.push(Play { hour, slot, minute: clock.start_minute(slot), category, turn, song })
    turns[category] += 1
  }

  plays
}

// The categories fill every hour of the log, each with exactly its share of that hour's clock.
pub proof fn every_hour_is_filled(mix: Mix, plays: [Play], index: Size, hour: Size) {
  require plays == of_week(mix) and index < mix.categories.size and hour < hours_in_week
  claim plays.count(play => play.hour == hour and play.category == index)
    == mix.clock_at(hour).shares[index]

  // The log follows the rotation, so what's true of one is true of the other.
  follows_each_rotation(mix, plays, index)
  hour_has_its_turns(plays, index, mix.rotation(index), hour, plays.size)
}

// The plays before `end` have as many in this hour as they've taken of its turns.
proof fn hour_has_its_turns(
  plays: [Play],
  category: Size,
  rotation: Rotation,
  hour: Size,
  end: Size,
) {
  require follows(plays, category, rotation) and hour < hours_in_week and end <= plays.size

  spec taken = turns_taken(plays[..end], category)
  claim plays[..end].count(play => play.hour == hour and play.category == category)
    == min(taken, rotation.turns_before(hour + 1)) - min(taken, rotation.turns_before(hour))

  if end > 0 { hour_has_its_turns(plays, category, rotation, hour, end - 1) }
}

// Within a category, no song returns until all the others have played.
pub proof fn no_song_returns_early(mix: Mix, plays: [Play], first: Size, again: Size, other: Size) {
  require plays == of_week(mix) and first < again < plays.size
  require plays[again].category == plays[first].category and plays[again].song == plays[first].song
  require other < mix.categories[plays[first].category].songs and other != plays[first].song
  claim any at in first + 1..again {
    plays[at].category == plays[first].category and plays[at].song == other
  }

  // The other song has a turn between the two, and the log has a play for every such turn.
  category = plays[first].category
  prove turns_taken(plays[..first + 1], category) == plays[first].turn + 1
  no_turn_is_skipped(plays, category, first + 1, again)
  rotation.others_play_first(mix.rotation(category), plays[first].turn, plays[again].turn, other)
}

// Whether the log has this song in this hour of the week.
pub spec fn has_play(plays: [Play], category: Size, song: Int, hour: Int) -> Bool {
  any play in plays {
    play.category == category and play.song == song and play.hour == hour
  }
}

// A category's plays in the log are its rotation's turns. So whatever is worked out from a Rotation
// is true of the log.
pub spec fn follows(plays: [Play], category: Size, rotation: Rotation) -> Bool {
  turns_taken(plays, category) == rotation.turns_in_week() and every at, play in plays {
    if play.category == category {
      play.turn == turns_taken(plays[..at], category)
        and play.turn < rotation.turns_in_week()
        and play.hour == rotation.hour_of(play.turn)
        and play.song == rotation.song_at(play.turn)
    }
  }
}

pub proof fn follows_each_rotation(mix: Mix, plays: [Play], category: Size) {
  require plays == of_week(mix) and category < mix.categories.size
  claim follows(plays, category, mix.rotation(category))
}

pub proof fn has_play_for_each_turn(
  plays: [Play],
  category: Size,
  rotation: Rotation,
  song: Size,
  hour: Size,
) {
  require follows(plays, category, rotation)
  claim has_play(plays, category, song, hour) == rotation.has_turn(song, hour)

  no_turn_is_skipped(plays, category, 0, plays.size)
}

proof fn no_turn_is_skipped(plays: [Play], category: Size, from: Size, to: Size) {
  require from <= to <= plays.size
  claim turns_taken(plays[..from], category) <= turns_taken(plays[..to], category)
  claim every turn in turns_taken(plays[..from], category)..turns_taken(plays[..to], category) {
    any at in from..to {
      plays[at].category == category and turns_taken(plays[..at], category) == turn
    }
  }

  if from < to { no_turn_is_skipped(plays, category, from, to - 1) }
}
