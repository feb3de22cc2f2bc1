import ./examples { every_day, morning_drive, on, weekdays, with_daypart }
import ./samples { three_way }

fn shares(mix: Mix) -> List<Int> { mix.usual.shares.map(share => Int(share)) }

test "a slot that one category gains is one that another loses" {
  var mix = samples.first_mix()
  mix.trade(none, Trade { giver: 2, taker: 1 })
  expect shares(mix) == [5, 4, 3] and mix.usual.slots == 12
}

test "the hour grows and shrinks along with one category" {
  var mix = samples.first_mix()
  mix.trade(none, Trade { giver: none, taker: 1 })
  expect shares(mix) == [5, 4, 4] and mix.usual.slots == 13
  mix.trade(none, Trade { giver: 0, taker: none })
  expect shares(mix) == [4, 4, 4] and mix.usual.slots == 12
}

test "the last slot can change hands, but can't leave the hour" {
  mix = three_way((1, 9), (0, 9), (0, 9))
  expect mix.usual.trades().filter(trade => trade.giver is not none)
    == [Trade { giver: 0, taker: 1 }, Trade { giver: 0, taker: 2 }]
}

test "a full hour can't grow" {
  expect three_way((10, 9), (9, 9), (0, 9)).usual.allows(Trade { giver: none, taker: 2 })
  expect not three_way((10, 9), (10, 9), (0, 9)).usual.allows(Trade { giver: none, taker: 2 })
}

test "a mix needs from 1 to 20 slots" {
  expect Clock.from([]) is none and Clock.from([11, 11]) is none
  expect Clock.from([11])?.slots == 11
}

test "a category that's removed leaves its slots to another, and its color to the next" {
  var mix = samples.first_mix()
  mix.remove_category(0, 2)
  expect shares(mix) == [3, 9]
  expect mix.add_category("Local", []) == 2
  expect shares(mix) == [3, 9, 0] and mix.categories[2].color == :violet
}

test "labels that don't fit change nothing" {
  var mix = samples.first_mix()
  mix.relabel(0, "HITS", ["#9 Dream"])
  expect mix.categories[0].name == "HITS" and mix.categories[0].songs == 1

  before = copy mix
  mix.relabel(1, "New", ["#9 dream"])
  mix.relabel(1, "New", ["A", "A", "B"])
  mix.relabel(1, "Hits", [])
  mix.relabel(1, " ", [])
  expect mix.add_category("Local", ["#9 Dream"]) is none and mix.add_category("oldies", []) is none
  expect mix == before
}

// These are few and alike, so that they often clash.
table Label | text: Str {
  empty     | ""
  blank     | " "
  plain     | "A"
  lower     | "a "
  numbered  | "A (2)"
  unnamed   | "Unnamed"
  other     | "B"
}

type Labels = List<(Label, List<Label>)> where 1 <= it.size <= 6

test "a stored mix is read whatever its labels, and keeps its slots and sizes" (stored: Labels) {
  categories = List.filled_by(stored.size, index => WrittenCategory {
    name: stored[index].0.text,
    color: Color.all[index],
    slots: 2,
    songs: 3 + index,
    titles: stored[index].1.map(label => "{label.text}"),
  })

  mix = json.decode<Mix>(json.encode(Written { slots: 2 * stored.size, categories }))
  expect mix.usual.shares == categories.map(it => it.slots)
  expect mix.categories.map(it => it.songs) == categories.map(it => it.songs)
  expect json.decode<Mix>(json.encode(mix)) == mix
}

test "a mix is written as the first release wrote it" {
  jazz = `{"name":"Jazz","color":"blue","slots":3,"songs":4,"titles":["A"]}`
  stored = `{"slots":3,"categories":[` + jazz + `]}`
  expect json.encode(json.decode<Mix>(stored)) == stored
}

fn all_shares(mix: Mix) -> List<Text> {
  clocks = [mix.usual] + mix.dayparts.map(it => it.clock)
  clocks.map(it => it.shares.map(share => "{share}").join("/"))
}

test "a new daypart is a copy of the usual hour, and a trade changes only one clock" {
  var mix = morning_drive()
  mix.trade(none, Trade { giver: 0, taker: 1 })
  expect mix.add_daypart("Midday", on(weekdays, 10, 15)) == 1
  expect all_shares(mix) == ["4/4/4", "4/3/1", "4/4/4"]
  mix.trade(1, Trade { giver: 2, taker: none })
  expect all_shares(mix) == ["4/4/4", "4/3/1", "4/4/3"]
  expect [5, 6, 9, 10, 15, 126].map(hour => mix.daypart_at(hour)) == [none, 0, 0, 1, none, none]
}

test "a daypart that's edited keeps its shares, and isn't in its own way" {
  var mix = morning_drive()
  mix.change_daypart(0, "Morning drive", on(weekdays, 6, 9))
  expect mix.dayparts[0].times.to == 9 and all_shares(mix) == ["5/3/4", "4/3/1"]
}

test "a daypart that doesn't fit changes nothing" {
  var mix = with_daypart(morning_drive(), "Midday", on(weekdays, 10, 15), [5, 3, 4])
  before = copy mix
  mix.change_daypart(1, "Midday", on(weekdays, 9, 15))
  mix.change_daypart(1, "morning drive", on(weekdays, 10, 15))
  expect mix.add_daypart("Late", on([6], 23, 7)) is none and mix == before
}

test "there can be six dayparts, and one that's removed leaves its letter to the next" {
  var mix = samples.first_mix()
  for day in every_day {
    expect (mix.add_daypart("Day {day}", on([day], 0, 0)) is none) == (day == 6)
  }

  mix.remove_daypart(1)
  expect mix.add_daypart("Sunday", on([6], 0, 0)) == 5 and mix.dayparts[5].letter == :b
}

test "a new category has no slots in any clock, and an heir inherits in each" {
  var mix = morning_drive()
  expect mix.add_category("Dance", []) == 3 and all_shares(mix) == ["5/3/4/0", "4/3/1/0"]
  mix.remove_category(0, 2)
  expect all_shares(mix) == ["3/9/0", "3/5/0"]
}

test "a stored mix keeps its dayparts, and their names are mended as a category's are" {
  mix = with_daypart(morning_drive(), "Midday", on(weekdays, 10, 15), [5, 3, 4])
  expect json.decode<Mix>(json.encode(mix)) == mix
  (stored, mended) =
    each(("", "Unnamed"), ("usual hour", "usual hour (2)"), ("Morning drive", "Morning drive (2)"))
  expect json.decode<Mix>(json.encode(mix).replace("Midday", stored)).dayparts[1].name == mended
}
