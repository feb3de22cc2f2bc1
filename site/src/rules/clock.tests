fn clock_of(shares: List<Share>) -> Clock { Clock.from(shares) else panic("that isn't an hour") }

test "each category's slots are spread through the hour" {
  expect clock_of([5, 3, 4]).running_order() == [0, 2, 0, 2, 0, 1, 2, 0, 1, 0, 2, 1]
  expect clock_of([3, 0, 3]).running_order() == [2, 0, 2, 0, 2, 0]
}
