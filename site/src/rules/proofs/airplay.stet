// The steps from a song's hours to its days, and from a rotation's hours to the log's.
part of airplay

proof fn each_day_counts_once(hours: [Size], hour: Size) {
  require are_in_order(hours) and hour < 24
  claim hours.count(reached => reached % 24 == hour) == days_with(hours, hour)

  if hours.size > 0 { each_day_counts_once(hours[..hours.size - 1], hour) }
}

// A song has a turn in just those hours in which the log has it.
proof fn turns_are_the_logs(mix: Mix, plays: [Play], category: Size, song: Size) {
  require plays == log.of_week(mix) and category < mix.categories.size

  spec rotation = mix.rotation(category)
  claim every hour in 0..168 {
    rotation.has_turn(song, hour) == log.has_play(plays, category, song, hour)
  } by {
    // The log follows the rotation, so what's true of one is true of the other.
    log.follows_each_rotation(mix, plays, category)
    log.has_play_for_each_turn(plays, category, rotation, song, hour)
  }
}
