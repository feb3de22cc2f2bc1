import ./examples { countdown }
import ./habits { Listener, Spell }
import ./samples { first_mix, three_way }

fn with_hits(songs: ListSize) -> Mix { three_way((5, songs), (3, 25), (4, 220)) }

fn for_hits(mix: Mix, listener: Listener) -> Findings {
  of(mix, 0, listener.usual_habit(), :day_before)
}

fn leaves(songs: ListSize, repeats: Int, percent: Int) -> ListenerOffer? {
  ListenerOffer { songs, repeats, percent }
}

test "each listener has a size of their own for the opening hits" {
  expect Listener.all.map(it => for_hits(first_mix(), it).offer)
    == [leaves(25, 17, 19), leaves(23, 9, 23), leaves(25, 242, 58), leaves(22, 14, 19)]
}

test "a tie goes to the smaller change, and then to the smaller size" {
  expect for_hits(with_hits(17), :school_run).offer == leaves(19, 10, 25)
  expect for_hits(with_hits(40), :weekender).offer == leaves(35, 6, 8)
}

test "the repeats are counted from all categories, whichever list is resized" {
  mix = three_way((5, 20), (3, 36), (4, 220))
  expect of(mix, 1, Listener.commuter.usual_habit(), :day_before).offer == leaves(33, 28, 31)
}

test "the sizes are judged over the week with its dayparts" {
  expect for_hits(countdown(), :school_run).offer == leaves(23, 0, 0)
}

test "a listener's own times are used, and one who hears no repeats is offered nothing" {
  spells: List<Spell> = [Spell { from: 8 * 60, to: 9 * 60 }]
  weekdays = Habit { days: [0, 1, 2, 3, 4], spells }
  expect of(first_mix(), 0, weekdays, :day_before).offer == leaves(25, 0, 0)
  expect of(first_mix(), 0, Habit { days: [0], spells }, :day_before)
    == Findings { offer: none, helpful: [] }
}

test "no size helps if the list gives them no repeats, or never plays" {
  mix = each(first_mix(), three_way((5, 20), (3, 25), (0, 2)))
  expect of(mix, 2, Listener.commuter.usual_habit(), :day_before)
    == Findings { offer: none, helpful: [] }
}

test "a size that helps the listener isn't offered unless it lowers the count that's showing" {
  found = for_hits(with_hits(21), :commuter)
  expect found.offer is none and found.helpful.last() == leaves(26, 16, 18)
  expect of(with_hits(21), 0, Listener.commuter.usual_habit(), :whole_week).offer
    == leaves(26, 16, 18)
}

// Counting any earlier day, 26 hits have 240 same-hour repeats. 29 and 31 would have 144, but all
// on the day before, where 26 has none. 27 would have 240 again, and 28 has 168.
test "if the best sizes would add same-hour repeats, the best of the others is offered" {
  found = of(with_hits(26), 0, Listener.office.usual_habit(), :whole_week)
  expect found.helpful.map(it => (Int(it.songs), it.repeats))
    == [(27, 240), (28, 239), (29, 238), (31, 236)]
  expect found.offer == leaves(28, 239, 57)
}

// One slot an hour is 168 plays, which someone who never switches off hears all of.
test "the sizes stop at the ends of what a list can hold" {
  always = Habit { days: [0, 1, 2, 3, 4, 5, 6], spells: [Spell { from: 0, to: 1439 }] }
  smallest = of(three_way((1, 1), (0, 1), (0, 1)), 0, always, :day_before)
  expect smallest.helpful.map(it => Int(it.songs)) == [2, 3, 4, 5, 6]
  expect smallest.offer == leaves(5, 163, 97)
  largest = of(three_way((20, 997), (0, 1), (0, 1)), 0, always, :day_before)
  expect largest.helpful.map(it => Int(it.songs)) == [998, 999]
}
