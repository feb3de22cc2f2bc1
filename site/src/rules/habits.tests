fn at(day: Int, hour: Int, minute: Int) -> Int { (day * 24 + hour) * 60 + minute }

test "a spell includes its first minute and not its last" {
  habit = Listener.commuter.usual_habit()
  minutes = [at(4, 7, 29), at(4, 7, 30), at(4, 8, 14), at(4, 8, 15), at(5, 7, 30)]
  expect minutes.map(it => habit.is_listening(it)) == [false, true, true, false, false]
}

test "a spell that runs past midnight ends on the next day" {
  habit = Habit { days: [1], spells: [spell((22, 0), (2, 0))] }
  minutes = [at(1, 1, 0), at(1, 22, 0), at(2, 1, 59), at(2, 2, 0), at(2, 22, 0)]
  expect minutes.map(it => habit.is_listening(it)) == [false, true, true, false, false]
}

test "Sunday night runs on into the week's Monday morning" {
  habit = Habit { days: [6], spells: [spell((22, 0), (2, 0))] }
  minutes = [at(6, 1, 0), at(6, 22, 0), at(0, 0, 0), at(0, 1, 59), at(0, 2, 0), at(0, 22, 0)]
  expect minutes.map(it => habit.is_listening(it)) == [false, true, true, true, false, false]
}
