import ./examples { on, with_daypart }
import ./samples { three_way }

// The song column of the file's first plays, for a list with these titles.
fn songs_written(typed: [Text]) -> List<Text> {
  var station = three_way((1, 1), (0, 1), (0, 1))
  station.relabel(0, "Hits", typed)
  csv.rows(to_csv(station, :day_before), ',')[1..=typed.size].map(row => row[3])
}

test "the file has the mark without which Excel garbles accents" {
  expect to_csv(samples.first_mix(), :day_before).starts_with("\u{feff}Day,Time,")
}

test "a title that a spreadsheet would turn into a date or a number is marked as text" {
  expect songs_written(["1-2-3", "7/11", "007", "True", "1979", "9 to 5", "Déjà Vu"])
    == ["'1-2-3", "'7/11", "'007", "'True", "1979", "9 to 5", "Déjà Vu"]
}

test "a daypart's name is marked as text too, and its hours have their own times" {
  station = with_daypart(three_way((1, 1), (0, 1), (0, 1)), "1-2-3", on([0], 1, 2), [2, 0, 0])
  expect csv.rows(to_csv(station, :day_before), ',')[1..=4].map(row => "{row[1]} {row[5]}")
    == ["00:00 Usual hour", "01:00 '1-2-3", "01:30 '1-2-3", "02:00 Usual hour"]
}
