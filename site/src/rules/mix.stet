// A mix divides the hour's song slots among categories. A category is known by its index in the
// mix.
import ./rotation { ListSize, Rotation, Share, max_slots }

// Each category of a mix has a color of its own, which limits how many there can be.
pub type Color = violet | teal | gold | blue | pink | lime

pub data Category { name: Text, color: Color, slots: Share, songs: ListSize }

pub fn Category.rotation(self) -> Rotation { Rotation { slots: @slots, songs: @songs } }

pub type HourSize = Int where 1 <= it <= max_slots

// Other files can't write these fields, so only the functions here have to keep the hour filled.
pub type Mix { pub readonly slots: HourSize, pub readonly categories: List<Category> }
  claim @categories.sum(category => category.slots) == @slots

// Returns none unless the categories' slots make an hour of a size that's allowed.
pub fn Mix.from(take categories: List<Category>) -> Mix? {
  slots = try HourSize.of(categories.sum(category => category.slots))
  Mix { slots, categories }
}

// One slot changes hands. With no giver the hour grows by a song, and with no taker it shrinks.
pub data Trade { giver: Size?, taker: Size? }

pub fn Mix.allows(self, trade: Trade) -> Bool {
  can_give = match trade.giver {
    some(giver) => giver < @categories.size and @categories[giver].slots > 0
    none => @slots < max_slots
  }

  can_take = match trade.taker {
    some(taker) => taker < @categories.size
    none => @slots > 1
  }

  can_give and can_take and trade.giver != trade.taker
}

// Does nothing if the trade isn't allowed.
pub fn Mix.trade(edit self, trade: Trade) {
  claim @categories.size == old @categories.size
  claim if not (old self).allows(trade) { identical(self, old self) }
  claim if (old self).allows(trade) {
    every index, before in old @categories {
      @categories[index].slots
          == before.slots + Int(trade.taker == index) - Int(trade.giver == index)
        and @categories[index].songs == before.songs
    }
  }

  if not @allows(trade) { return }
  if trade.giver is some(giver) { @categories[giver].slots -= 1 } else { @slots += 1 }
  if trade.taker is some(taker) { @categories[taker].slots += 1 } else { @slots -= 1 }
}

// Every trade that could be made now. Those that change the size of the hour come last.
pub fn Mix.trades(self) -> List<Trade> {
  var parties: List<Size?> = List.filled_by(@categories.size, index => some(index))
  parties.push(none)
  parties.flat_map(giver => parties.map(taker => Trade { giver, taker })).filter(it => @allows(it))
}

pub fn Mix.resize_list(edit self, index: Size, songs: ListSize) {
  require index < @categories.size
  claim @categories[index].rotation() == Rotation { slots: old @categories[index].slots, songs }

  @categories[index].songs = songs
}
