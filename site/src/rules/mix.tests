import ./samples { three_way }

fn shares(mix: Mix) -> List<Int> { mix.categories.map(category => Int(category.slots)) }

test "a slot that one category gains is one that another loses" {
  var mix = samples.first_mix()
  mix.trade(Trade { giver: 2, taker: 1 })
  expect shares(mix) == [5, 4, 3] and mix.slots == 12
}

test "the hour grows and shrinks along with one category" {
  var mix = samples.first_mix()
  mix.trade(Trade { giver: none, taker: 1 })
  expect shares(mix) == [5, 4, 4] and mix.slots == 13
  mix.trade(Trade { giver: 0, taker: none })
  expect shares(mix) == [4, 4, 4] and mix.slots == 12
}

test "the last slot can change hands, but can't leave the hour" {
  mix = three_way((1, 9), (0, 9), (0, 9))
  expect mix.trades().filter(trade => trade.giver is not none)
    == [Trade { giver: 0, taker: 1 }, Trade { giver: 0, taker: 2 }]
}

test "a full hour can't grow" {
  expect three_way((10, 9), (9, 9), (0, 9)).allows(Trade { giver: none, taker: 2 })
  expect not three_way((10, 9), (10, 9), (0, 9)).allows(Trade { giver: none, taker: 2 })
}

test "a mix needs from 1 to 20 slots" {
  eleven = Category { name: "Hits", color: :violet, slots: 11, songs: 9 }
  expect Mix.from([]) is none and Mix.from([eleven, Category { ..eleven, color: :teal }]) is none
  expect Mix.from([eleven])?.slots == 11
}

test "a category that's removed leaves its slots to another, and its color to the next" {
  var mix = samples.first_mix()
  mix.remove_category(0, 2)
  expect shares(mix) == [3, 9]
  expect mix.add_category("Local") == 2
  expect shares(mix) == [3, 9, 0] and mix.categories[2].color == :violet
}
