// The clock is the order in which the categories take their slots. It's the same in every hour.
import ./mix { Mix }
import ./rotation { Share }

// The slots that one category is to be dealt.
type Due { owner: Size, share: Share }

spec fn owed_to(owner: Size, owed: [Due]) -> Int {
  owed.sum(due => if due.owner == owner { due.share } else { 0 })
}

// Returns the category of each of the hour's slots. The largest shares are dealt last, so they're
// the most evenly spaced.
pub fn running_order(mix: Mix) -> List<Size> {
  claim result.size == mix.slots
  claim every owner in result { owner < mix.categories.size }
  claim every index, category in mix.categories { result.count_of(index) == category.slots }

  var owed = List<Due>()
  for owner, category in mix.categories {
    invariant every due in owed { due.owner < owner }
    invariant owed.sum(due => due.share) == mix.categories[..owner].sum(it => it.slots)
    invariant every index, it in mix.categories {
      owed_to(index, owed) == if index < owner { it.slots } else { 0 }
    }

    owed.push(Due { owner, share: category.slots })
  }

  owed.sort_by(due => due.share)
  var order = List<Size>()
  for at, due in owed {
    invariant order.size == owed[..at].sum(it => it.share)
    invariant every index: Size { order.count_of(index) == owed_to(index, owed[..at]) }

    spread_into(edit order, due.owner, due.share)
  }

  order
}

// Adds a category's slots at even gaps among those that are there.
fn spread_into(edit order: List<Size>, owner: Size, share: Share) {
  claim order.size == old order.size + share
  claim every other in order { other == owner or (old order).has(other) }
  claim every other: Size {
    order.count_of(other) == (old order).count_of(other) + if other == owner { share } else { 0 }
  }

  others = order.size
  for dealt in 0..share { order.insert(dealt + dealt * others / share, owner) }
}

// The minute of the hour at which a slot starts. Every song is taken to be as long as the next.
pub fn start_minute(slot: Size, mix: Mix) -> Size {
  require slot < mix.slots
  claim result < 60
  claim result * mix.slots <= slot * 60 < (result + 1) * mix.slots

  slot * 60 / mix.slots
}
