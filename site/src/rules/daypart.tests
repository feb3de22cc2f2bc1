import ./examples { every_day, on, weekdays }
import ./samples

fn hours_of(times: Times) -> List<Size> {
  all: List<Size> = List.filled_by(168, hour => hour)
  all.filter(hour => times.has_hour(hour))
}

fn named(name: Str, times: Times) -> Daypart {
  Daypart { letter: :a, name, times, clock: samples.first_mix().usual }
}

fn morning_drive() -> Daypart { named("Morning drive", on(weekdays, 6, 10)) }

test "a daypart has its first hour, and not the one at which it ends" {
  expect hours_of(on([0, 2], 6, 8)) == [6, 7, 54, 55]
  expect hours_of(on([5], 22, 0)) == [142, 143]
}

test "an end at or before the start falls on the next day" {
  expect hours_of(on([1], 23, 2)) == [47, 48, 49]
  expect hours_of(on([1], 0, 0)) == List.filled_by(24, hour => 24 + hour)
  expect hours_of(on([1], 9, 9)) == List.filled_by(24, hour => 33 + hour)
  expect hours_of(on(every_day, 9, 9)).size == 168
}

test "Sunday night runs on into Monday" { expect hours_of(on([6], 23, 2)) == [0, 1, 167] }

test "an overlap names the week's earliest shared hour, and the daypart that has it" {
  expect problem("Late", on([4, 5], 9, 12), [morning_drive()]) == :overlap(105, "Morning drive")
  expect problem("Late", on([6], 23, 7), [morning_drive()]) == :overlap(6, "Morning drive")
  expect problem("Late", on(weekdays, 10, 15), [morning_drive()]) is none

  // The hour on Sunday comes first in the daypart, but not in the week.
  others = [named("Supper", on([6], 20, 23)), morning_drive(), named("Dawn", on([0], 4, 6))]
  expect problem("Late", on([6], 22, 7), others) == :overlap(4, "Dawn")
}

test "a daypart needs a day, and a name of its own" {
  midday = on(weekdays, 10, 15)
  expect problem("morning DRIVE", midday, [morning_drive()]) == :name_taken
  expect problem("usual hour", midday, []) == :name_is_usual
  expect problem(" ", midday, []) == :no_name
  expect problem("Midday", on([], 10, 15), []) == :no_days
}
