import ./examples { steady }

test "sizes that don't lower the count that's showing have no costs" {
  expect costs_of(steady(5, 21), [20, 22, 26], :day_before) == []
}

test "a size's cost is the count that isn't showing, or else the songs that it would stick" {
  expect costs_of(steady(5, 29), [28], :day_before) == [:raises_other_count]
  expect costs_of(steady(5, 28), [29], :whole_week) == [:raises_other_count]
  expect costs_of(steady(9, 15), [16], :day_before) == [:sticks_more_songs]
}
