import ./habits { Listener }
import ./samples { three_way }
import ./rotation

// The school run hears the first song at 8 am and at 3 pm on five days.
fn school_run(songs: rotation.ListSize) -> Diary {
  keep(Listener.school_run.usual_habit(), log.of_week(three_way((1, songs), (0, 1), (0, 1))))
}

test "a list that fits the day gives a listener the same songs daily" {
  diary = school_run(24)
  expect diary.hearings.map(it => it.times) == [1, 1, 2, 2, 3, 3, 4, 4, 5, 5]
  expect (diary.repeats(), diary.percent_repeats()) == (8, 80)
}

// In a list of 16, the hours 8, 15, 32, 39, 56, 63 and so on have songs 8, 15, 0, 7, 8, 15.
test "the most heard songs come first, and those heard once are left out" {
  expect school_run(16).most_heard().map(it => "{it.play.song}×{it.times}")
    == ["8×3", "15×3", "0×2", "7×2"]
  expect school_run(999).most_heard() == []
}

test "songs at the same place on two lists are different songs" {
  diary = keep(Listener.weekender.usual_habit(), log.of_week(three_way((1, 1), (1, 1), (1, 2))))
  expect (diary.hearings.size, diary.repeats(), diary.percent_repeats()) == (18, 14, 78)
}

test "someone who hears nothing has no repeats" {
  expect keep(Habit { days: [], spells: [] }, log.of_week(samples.first_mix())).percent_repeats()
    == 0
}
