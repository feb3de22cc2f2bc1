import ./examples { steady }

fn offered(rotation: Rotation, look_back: LookBack) -> List<(Int, Int)> {
  of(rotation, look_back).map(offer => (Int(offer.songs), Int(offer.repeats)))
}

// A day has 120 turns. That moves a list of 19 or 21 on by 6 songs, which is more than an hour.
test "the smallest changes that clear the most repeats come first" {
  expect offered(steady(5, 20), :day_before) == [(19, 0), (21, 0), (18, 0)]
}

test "a larger change comes first if it clears more" {
  expect offered(steady(5, 120), :day_before) == [(115, 0), (125, 0), (116, 144)]
}

test "nothing is offered when there's nothing to mend" {
  expect offered(steady(4, 192), :day_before) == []
  expect offered(steady(0, 24), :whole_week) == []
}

test "a longer look back finds a cure for a list that repeats every other day" {
  expect offered(steady(4, 192), :whole_week) == [(188, 0), (196, 0), (187, 0)]
}

test "nothing is offered when every nearby size is as bad" {
  expect offered(steady(12, 3), :day_before) == []
}

test "nearby sizes stop at the ends of what a list can hold" {
  smallest = nearby(steady(1, 2), :day_before)
  expect smallest.map(it => Int(it.songs)) == [1, 2, 3, 4, 5, 6, 7]
  expect nearby(steady(1, 998), :day_before).last()?.songs == 999
}
