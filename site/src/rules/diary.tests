import ./habits { Listener, Spell }
import ./samples { three_way }
import ./rotation

// The school run hears the first song at 8 am and at 3 pm on five days.
fn school_run(songs: rotation.ListSize) -> Diary {
  keep(Listener.school_run.usual_habit(), log.of_week(three_way((1, songs), (0, 1), (0, 1))))
}

test "a list that fits the day gives a listener the same songs daily" {
  diary = school_run(24)
  expect diary.hearings.map(it => it.times) == [1, 1, 2, 2, 3, 3, 4, 4, 5, 5]
  expect (diary.repeats(), diary.percent_repeats()) == (8, 80)
}

// In a list of 16, the hours 8, 15, 32, 39, 56, 63 and so on have songs 8, 15, 0, 7, 8, 15.
test "the most heard songs come first, and those heard once are left out" {
  expect school_run(16).most_heard().map(it => "{it.play.song}×{it.times}")
    == ["8×3", "15×3", "0×2", "7×2"]
  expect school_run(999).most_heard() == []
}

test "songs at the same place on two lists are different songs" {
  diary = keep(Listener.weekender.usual_habit(), log.of_week(three_way((1, 1), (1, 1), (1, 2))))
  expect (diary.hearings.size, diary.repeats(), diary.percent_repeats()) == (18, 14, 78)
}

test "someone who hears nothing has no repeats" {
  expect keep(Habit { days: [], spells: [] }, log.of_week(samples.first_mix())).percent_repeats()
    == 0
}

// With seven slots, the second song starts at 8:08 and 34 seconds, and the third at 8:17 and 9.
test "a song is heard by when it starts, to the second" {
  habit = Habit { days: [0], spells: [Spell { from: 8 * 60 + 8, to: 8 * 60 + 17 }] }
  diary = keep(habit, log.of_week(three_way((7, 99), (0, 1), (0, 1))))
  expect diary.hearings.map(it => it.play.song) == [8 * 7 + 1]
}

test "one repeat in eight songs is 13%" {
  habit = Habit { days: [0], spells: [Spell { from: 0, to: 8 * 60 }] }
  expect keep(habit, log.of_week(three_way((1, 7), (0, 1), (0, 1)))).percent_repeats() == 13
}

// Songs of five minutes divide every one of the spells.
test "the office is away for lunch, and the school run is twenty minutes each way" {
  plays = log.of_week(three_way((12, 999), (0, 1), (0, 1)))
  minutes = Listener.all.map(listener => keep(listener.usual_habit(), plays).hearings.size * 5)
  expect minutes == [5 * 90, 5 * 40, 5 * 7 * 60, 2 * 3 * 60]
}
