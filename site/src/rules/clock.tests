import ./samples { three_way }

test "each category's slots are spread through the hour" {
  expect running_order(samples.first_mix()) == [0, 2, 0, 2, 0, 1, 2, 0, 1, 0, 2, 1]
  expect running_order(three_way((3, 9), (0, 9), (3, 9))) == [2, 0, 2, 0, 2, 0]
}
