import ./examples { by_day, steady }
import ./log
import ./samples { three_way }

type FewSlots = Int where 0 <= it <= 4
type SomeSongs = Int where 1 <= it <= 200

test "a list that fits the day exactly repeats in every play after Monday" {
  expect count(steady(5, 20), :day_before) == 6 * 24 * 5
}

test "a list that slips by one song a day still repeats in all but one slot" {
  expect count(steady(4, 95), :day_before) == 6 * 24 * 3
}

test "a list that lasts two days repeats only on a longer look back" {
  two_days = steady(4, 192)
  expect count(two_days, :day_before) == 0
  expect count(two_days, :whole_week) == 5 * 24 * 4
}

test "the longer look back reaches from Sunday to Monday, and not into another week" {
  expect count(steady(1, 144), :whole_week) == 24
  expect count(steady(1, 168), :whole_week) == 0
}

test "a list with no slots has no repeats" { expect count(steady(0, 1), :whole_week) == 0 }

test "the total is what a search of the log finds" (
  slots: FewSlots,
  songs: SomeSongs,
  look_back: LookBack,
) {
  mix = three_way((slots, songs), (1, 48), (0, 5))
  var seen = Set<(Size, Size, Int)>(), found = 0
  for play in log.of_week(mix) {
    hours_ago: List<Int> = if look_back == :day_before { [24] } else { [24, 48, 72, 96, 120, 144] }
    found += Int(hours_ago.any(ago => seen.has((play.category, play.song, play.hour - ago))))
    seen.add((play.category, play.song, play.hour))
  }

  expect total(mix, look_back) == found
}

test "a list that waits overnight repeats if it fits the day's 85 turns" {
  expect count(by_day(17), :day_before) == 510 and count(by_day(20), :day_before) == 0
}
