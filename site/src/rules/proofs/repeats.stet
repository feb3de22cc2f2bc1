// The steps from a rotation's repeats to the log's.
part of repeats

proof fn mark_agrees(plays: [Play], at: Size, rotation: Rotation, look_back: LookBack) {
  require at < plays.size and log.follows(plays, plays[at].category, rotation)

  spec play = plays[at]
  claim is_repeat(rotation, play.turn, look_back) == is_repeat_in(plays, play, look_back)

  prove every hour in 0..hours_in_week {
    plays_in(rotation, play.song, hour) == log.has_play(plays, play.category, play.song, hour)
  } by {
    log.has_play_for_each_turn(plays, play.category, rotation, play.song, hour)
  }

  gaps_are_days(plays, play, look_back)
}

spec fn was_days_ago(plays: [Play], play: Play, look_back: LookBack) -> Bool {
  any days_ago in 1..=look_back.days {
    log.has_play(plays, play.category, play.song, play.hour - days_ago * 24)
  }
}

proof fn gaps_are_days(plays: [Play], play: Play, look_back: LookBack) {
  require play.hour < hours_in_week
  claim was_days_ago(plays, play, look_back) == is_repeat_in(plays, play, look_back)
}

// The plays before `end` have as many repeats as the marks for their turns.
proof fn counts_agree(
  plays: [Play],
  category: Size,
  marked: [Bool],
  look_back: LookBack,
  end: Size,
) {
  require end <= plays.size
  require every at, play in plays {
    if play.category == category {
      marked.get(log.turns_taken(plays[..at], category)) == is_repeat_in(plays, play, look_back)
    }
  }

  spec turns = log.turns_taken(plays[..end], category)
  claim turns <= marked.size
    and marked[..turns].count(mark => mark) == plays[..end].count(
      play => play.category == category and is_repeat_in(plays, play, look_back)
    )

  if end > 0 { counts_agree(plays, category, marked, look_back, end - 1) }
}

proof fn total_is_the_logs(mix: Mix, plays: [Play], look_back: LookBack, end: Size) {
  require plays == log.of_week(mix) and end <= mix.categories.size
  claim mix.rotations()[..end].sum(it => count(it, look_back))
    == plays.count(play => play.category < end and is_repeat_in(plays, play, look_back))

  if end > 0 {
    total_is_the_logs(mix, plays, look_back, end - 1)
    count_is_the_logs(mix, plays, end - 1, look_back)
  }
}
