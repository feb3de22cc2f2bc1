// A mix divides the hour's song slots among categories. A category is known by its index in the
// mix.
import json { Json }
import ./labels
import ./rotation { ListSize, Rotation, Share, max_slots }

// Each category of a mix has a color of its own, which limits how many there can be.
pub type Color = violet | teal | gold | blue | pink | lime

// `titles` name the first songs on the list. Any beyond its size are kept in case it grows again.
pub data Category {
  name: Text,
  color: Color,
  slots: Share,
  songs: ListSize,
  titles: List<Text> = [],
}

pub fn Category.rotation(self) -> Rotation {
  claim result.slots == @slots and result.songs == @songs

  Rotation { slots: @slots, songs: @songs }
}

pub type HourSize = Int where 1 <= it <= max_slots

// Other files can't write these fields, so only the functions here have to keep the hour filled,
// and the names and titles apart.
pub type Mix { pub readonly slots: HourSize, pub readonly categories: List<Category> }
  claim @categories.sum(category => category.slots) == @slots
  claim have_own_colors(@categories)
  claim labels.all_fit(@categories)

fn have_own_colors(categories: [Category]) -> Bool {
  Color.all.all(color => categories.count(category => category.color == color) <= 1)
}

// Returns none unless the categories' slots make an hour of a size that's allowed, and their colors
// and labels differ.
pub fn Mix.from(take categories: List<Category>) -> Mix? {
  claim (result is not none)
    == (have_own_colors(categories)
      and labels.all_fit(categories)
      and 1 <= categories.sum(category => category.slots) <= 20)
  claim if result is some(mix) { mix.categories == categories }

  if not have_own_colors(categories) or labels.have_problem(categories) { return none }
  slots = try HourSize.of(categories.sum(category => category.slots))
  Mix { slots, categories }
}

// A mix as it's stored or sent, which may not keep the rules.
pub data Written { slots: HourSize, categories: List<Category> }
pub Written is Json

pub fn Written.checked(self) -> Mix? {
  claim (result is not none)
    == (have_own_colors(@categories)
      and labels.all_fit(@categories)
      and @categories.sum(category => category.slots) == @slots)
  claim if result is some(it) { it.slots == @slots and it.categories == @categories }

  mix = try Mix.from(@categories)
  if mix.slots == @slots { mix } else { none }
}

pub Mix is StandIn {
  fn stand_in(self) -> Written { Written { slots: @slots, categories: @categories } }

  // The page once stored whatever names a link had. Those are mended and not refused, since one mix
  // that couldn't be read would take all the saved ones with it.
  fn from_stand_in(take written: Written) -> Mix? {
    claim if written.checked() is some(mix) { result == mix }

    written.checked()
      else Written { ..written, categories: labels.mended(written.categories) }.checked()
  }
}

pub Mix is Json

// One slot changes hands. With no giver the hour grows by a song, and with no taker it shrinks.
pub data Trade { giver: Size?, taker: Size? }

pub fn Mix.allows(self, trade: Trade) -> Bool {
  spec slots_after = @slots + Int(trade.giver is none) - Int(trade.taker is none)
  claim result
    == (trade.giver != trade.taker
      and 1 <= slots_after <= 20
      and (every party in [trade.giver, trade.taker] { (party else 0) < @categories.size })
      and every index, it in @categories { it.slots - Int(trade.giver == index) >= 0 })

  can_give = match trade.giver {
    some(giver) => giver < @categories.size and @categories[giver].slots > 0
    none => @slots < max_slots
  }

  can_take = match trade.taker {
    some(taker) => taker < @categories.size
    none => @slots > 1
  }

  can_give and can_take and trade.giver != trade.taker
}

// Does nothing if the trade isn't allowed.
pub fn Mix.trade(edit self, trade: Trade) {
  claim @categories.size == old @categories.size
  claim if not (old self).allows(trade) { identical(self, old self) }
  claim if (old self).allows(trade) {
    every index, before in old @categories {
      after = @categories[index]
      after.slots == before.slots + Int(trade.taker == index) - Int(trade.giver == index)
        and after == Category { ..before, slots: after.slots }
    }
  }

  if not @allows(trade) { return }
  if trade.giver is some(giver) { @categories[giver].slots -= 1 } else { @slots += 1 }
  if trade.taker is some(taker) { @categories[taker].slots += 1 } else { @slots -= 1 }
}

// Every trade that could be made now. Those that change the size of the hour come last.
pub fn Mix.trades(self) -> List<Trade> {
  claim every trade: Trade { result.has(trade) == @allows(trade) }

  var parties: List<Size?> = List.filled_by(@categories.size, index => some(index))
  parties.push(none)
  pairs = parties.flat_map(giver => parties.map(taker => Trade { giver, taker }))
  prove every party: Size? {
    if party is none or (party else 0) < @categories.size { parties.has(party) }
  } by {
    prove parties[party else @categories.size] == party
  }

  prove every giver in parties {
    every taker in parties { pairs.has(Trade { giver, taker }) }
  }

  prove every trade: Trade {
    if @allows(trade) { pairs.has(trade) }
  }

  pairs.filter(it => @allows(it))
}

pub fn Mix.resize_list(edit self, index: Size, songs: ListSize) {
  require index < @categories.size
  spec before = old @categories
  claim @categories == before.with_item_at(index, Category { ..before[index], songs })

  @categories[index].songs = songs
}

// A different number of titles resizes the list to hold them.
spec fn size_with(titles: [Text], had: Size, songs: ListSize) -> ListSize {
  if titles.size != had and 1 <= titles.size <= 999 { titles.size } else { songs }
}

// Does nothing if the labels don't fit beside the other categories'.
pub fn Mix.relabel(edit self, index: Size, name: Str, titles: [Text]) {
  require index < @categories.size
  spec before = old @categories
  spec songs = size_with(titles, before[index].titles.size, before[index].songs)
  claim if labels.fit(name, titles, before.without(index)) {
    @categories == before.with_item_at(index, Category { ..before[index], name, titles, songs })
  } else {
    identical(self, old self)
  }

  var others = copy @categories
  var category = others.remove(index)
  if labels.problem(name, titles, others) is not none { return }
  if titles.size != category.titles.size and ListSize.of(titles.size) is some(size) {
    category.songs = size
  }

  @categories[index] = Category { ..category, name, titles }
}

pub fn Mix.unused_color(self) -> Color? {
  Color.all.first_where(color => @categories.count(category => category.color == color) == 0)
}

proof fn colors_add_up(categories: [Category]) {
  claim categories.size
    == Color.all.sum(color => categories.count(category => category.color == color))
}

const new_list_size = 31

// A new category has no slots until one is traded to it. Returns its index, or none if the mix has
// no room for another, or its labels don't fit.
pub fn Mix.add_category(edit self, name: Str, titles: [Text]) -> Size? {
  spec before = old @categories
  spec songs = size_with(titles, 0, new_list_size)
  claim (result is not none) == (before.size < 6 and labels.fit(name, titles, before))
  claim if result is some(index) {
    added = Category { name, color: @categories[index].color, slots: 0, songs, titles }
    index == before.size and @categories == before + [added]
  } else {
    identical(self, old self)
  }

  proof colors_add_up(@categories)
  color = try @unused_color()
  if labels.problem(name, titles, @categories) is not none { return none }
  size = ListSize.of(titles.size) else new_list_size
  @categories.push(Category { name, color, slots: 0, songs: size, titles })
  @categories.size - 1
}

// The heir takes over the slots of the category that goes.
pub fn Mix.remove_category(edit self, index: Size, heir: Size) {
  require index < @categories.size and heir < @categories.size and index != heir
  spec before = old @categories
  spec slots = before[heir].slots + before[index].slots
  claim @slots == old @slots
  claim @categories == before.with_item_at(heir, Category { ..before[heir], slots }).without(index)

  @categories[heir].slots += @categories[index].slots
  _ = @categories.remove(index)
}
