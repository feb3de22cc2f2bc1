// A clock divides an hour's song slots among the categories, and puts them in a running order. A
// category is known by its index in the mix.
import json { Json }
import ./rotation { Share, max_slots }

pub type HourSize = Int where 1 <= it <= max_slots

// Other files can't write these fields, so only the functions here have to keep the hour filled.
pub type Clock { pub readonly slots: HourSize, pub readonly shares: List<Share> }
  claim @shares.sum(share => share) == @slots

pub Clock is Json

// Returns none unless the shares make an hour of a size that's allowed.
pub fn Clock.from(take shares: List<Share>) -> Clock? {
  claim (result is not none) == (1 <= shares.sum(share => share) <= 20)
  claim if result is some(clock) { clock.shares == shares }

  Clock { slots: try HourSize.of(shares.sum(share => share)), shares }
}

// One slot changes hands. With no giver the hour grows by a song, and with no taker it shrinks.
pub data Trade { giver: Size?, taker: Size? }

pub fn Clock.allows(self, trade: Trade) -> Bool {
  spec slots_after = @slots + Int(trade.giver is none) - Int(trade.taker is none)
  claim result
    == (trade.giver != trade.taker
      and 1 <= slots_after <= 20
      and (every party in [trade.giver, trade.taker] { (party else 0) < @shares.size })
      and every index, share in @shares { share - Int(trade.giver == index) >= 0 })

  can_give = match trade.giver {
    some(giver) => giver < @shares.size and @shares[giver] > 0
    none => @slots < max_slots
  }

  can_take = match trade.taker {
    some(taker) => taker < @shares.size
    none => @slots > 1
  }

  can_give and can_take and trade.giver != trade.taker
}

// A trade that's allowed moves one slot, and any other changes nothing.
pub spec fn is_traded(before: Clock, after: Clock, trade: Trade) -> Bool {
  if not before.allows(trade) { return after == before }
  after.shares.size == before.shares.size and every index, share in before.shares {
    after.shares[index] == share + Int(trade.taker == index) - Int(trade.giver == index)
  }
}

pub fn Clock.trade(edit self, trade: Trade) {
  claim is_traded(old self, self, trade)

  if not @allows(trade) { return }
  if trade.giver is some(giver) { @shares[giver] -= 1 } else { @slots += 1 }
  if trade.taker is some(taker) { @shares[taker] += 1 } else { @slots -= 1 }
}

// Every trade that could be made now. Those that change the size of the hour come last.
pub fn Clock.trades(self) -> List<Trade> {
  claim every trade: Trade { result.has(trade) == @allows(trade) }

  var parties: List<Size?> = List.filled_by(@shares.size, index => some(index))
  parties.push(none)
  pairs = parties.flat_map(giver => parties.map(taker => Trade { giver, taker }))
  prove every party: Size? {
    if party is none or (party else 0) < @shares.size { parties.has(party) }
  } by {
    prove parties[party else @shares.size] == party
  }

  prove every giver in parties {
    every taker in parties { pairs.has(Trade { giver, taker }) }
  }

  prove every trade: Trade {
    if @allows(trade) { pairs.has(trade) }
  }

  pairs.filter(it => @allows(it))
}

pub spec fn has_new_category(before: Clock, after: Clock) -> Bool {
  after.slots == before.slots and after.shares == before.shares + [0]
}

pub fn Clock.add_category(edit self) {
  claim has_new_category(old self, self)

  @shares.push(0)
}

// The heir takes over the slots of the category that goes.
pub spec fn is_inherited(before: Clock, after: Clock, index: Size, heir: Size) -> Bool {
  after.slots == before.slots
    and after.shares
      == before.shares.with_item_at(heir, before.shares[heir] + before.shares[index]).without(index)
}

pub fn Clock.remove_category(edit self, index: Size, heir: Size) {
  require index < @shares.size and heir < @shares.size and index != heir
  claim is_inherited(old self, self, index, heir)

  @shares[heir] += @shares[index]
  _ = @shares.remove(index)
}

// The slots that one category is to be dealt.
type Due { owner: Size, share: Share }

spec fn owed_to(owner: Size, owed: [Due]) -> Int {
  owed.sum(due => if due.owner == owner { due.share } else { 0 })
}

// Returns the category of each of the hour's slots. The largest shares are dealt last, so they're
// the most evenly spaced.
pub fn Clock.running_order(self) -> List<Size> {
  claim never panics
  claim result.size == @slots
  claim every owner in result { owner < @shares.size }
  claim every index, share in @shares { result.count_of(index) == share }

  var owed = List<Due>()
  for owner, share in @shares {
    invariant every due in owed { due.owner < owner }
    invariant owed.sum(due => due.share) == @shares[..owner].sum(it => it)
    invariant every index, it in @shares {
      owed_to(index, owed) == if index < owner { it } else { 0 }
    }

    owed.push(Due { owner, share })
  }

  owed.sort_by(due => due.share)
  var order = List<Size>()
  for at, due in owed {
    invariant order.size == owed[..at].sum(it => it.share)
    invariant every index: Size { order.count_of(index) == owed_to(index, owed[..at]) }

    spread_into(edit order, due.owner, due.share)
  }

  order
}

// Adds a category's slots at even gaps among those that are there.
fn spread_into(edit order: List<Size>, owner: Size, share: Share) {
  proved require order.size + share <= max_slots
  claim never panics
  claim order.size == old order.size + share
  claim every other in order { other == owner or (old order).has(other) }
  claim every other: Size {
    order.count_of(other) == (old order).count_of(other) + if other == owner { share } else { 0 }
  }

  others = order.size
  for dealt in 0..share { order.insert(dealt + dealt * others / share, owner) }
}

// The minute of the hour at which a slot starts. Every song is taken to be as long as the next.
pub fn Clock.start_minute(self, slot: Size) -> Size {
  require slot < @slots
  claim result < 60
  claim result * @slots <= slot * 60 < (result + 1) * @slots

  slot * 60 / @slots
}
