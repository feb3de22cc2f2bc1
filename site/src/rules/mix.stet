// A mix has the station's categories, and the clock that divides the hour among them. A category is
// known by its index in the mix.
import json { Json }
import ./clock { Clock, HourSize, Trade }
import ./labels
import ./rotation { ListSize, Pace, Rotation, Share, hours_in_week }

// Each category of a mix has a color of its own, which limits how many there can be.
pub type Color = violet | teal | gold | blue | pink | lime

// `titles` name the first songs on the list. Any beyond its size are kept in case it grows again.
pub data Category { name: Text, color: Color, songs: ListSize, titles: List<Text> = [] }

// Other files can't write these fields, so only the functions here have to keep a share for each
// category, and the names and titles apart.
pub type Mix { pub readonly categories: List<Category>, pub readonly usual: Clock }
  claim @usual.shares.size == @categories.size
  claim have_own_colors(@categories)
  claim labels.all_fit(@categories)

fn have_own_colors(categories: [Category]) -> Bool {
  Color.all.all(color => categories.count(category => category.color == color) <= 1)
}

// Returns none unless each category has a share, and their colors and labels differ.
pub fn Mix.from(take categories: List<Category>, take usual: Clock) -> Mix? {
  claim (result is not none)
    == (have_own_colors(categories)
      and labels.all_fit(categories)
      and usual.shares.size == categories.size)
  claim if result is some(mix) { mix.categories == categories and mix.usual == usual }

  if not have_own_colors(categories) or labels.have_problem(categories) { return none }
  if usual.shares.size != categories.size { return none }
  Mix { categories, usual }
}

// A mix as it's stored or sent, which may not keep the rules. Its slots are the usual hour's.
pub data Written { slots: HourSize, categories: List<WrittenCategory> }
pub Written is Json

pub data WrittenCategory {
  name: Text,
  color: Color,
  slots: Share,
  songs: ListSize,
  titles: List<Text> = [],
}

fn WrittenCategory.category(self) -> Category {
  Category { name: @name, color: @color, songs: @songs, titles: @titles }
}

pub fn Written.checked(self) -> Mix? {
  spec categories = @categories.map(it => it.category())
  claim (result is not none)
    == (have_own_colors(categories)
      and labels.all_fit(categories)
      and @categories.sum(it => it.slots) == @slots)
  claim if result is some(mix) {
    mix.categories == categories
      and mix.usual.slots == @slots
      and mix.usual.shares == @categories.map(it => it.slots)
  }

  usual = try Clock.from(@categories.map(it => it.slots))
  if usual.slots != @slots { return none }
  Mix.from(@categories.map(it => it.category()), usual)
}

pub Mix is StandIn {
  fn stand_in(self) -> Written {
    categories = List.filled_by(@categories.size, index => {
      Category { name, color, songs, titles } = @categories[index]
      WrittenCategory { name, color, slots: @usual.shares[index], songs, titles }
    })

    Written { slots: @usual.slots, categories }
  }

  // The page once stored whatever names a link had. Those are mended and not refused, since one mix
  // that couldn't be read would take all the saved ones with it.
  fn from_stand_in(take written: Written) -> Mix? {
    claim if written.checked() is some(mix) { result == mix }

    written.checked()
      else Written { ..written, categories: labels.mended(written.categories) }.checked()
  }
}

pub Mix is Json

pub fn Mix.rotations(self) -> List<Rotation> {
  claim result.size == @categories.size
  claim every index, it in result { it == @rotation(index) }

  List.filled_by(@categories.size, index => @rotation(index))
}

pub fn Mix.rotation(self, index: Size) -> Rotation {
  require index < @categories.size
  claim result.songs == @categories[index].songs
  claim every hour in 0..168 { result.slots_in(hour) == @usual.shares[index] }

  shares = List.filled(hours_in_week, @usual.shares[index])
  Rotation { pace: Pace.from(shares), songs: @categories[index].songs }
}

// Does nothing if the clock doesn't allow the trade.
pub fn Mix.trade(edit self, trade: Trade) {
  claim @categories == old @categories and clock.is_traded(old @usual, @usual, trade)

  @usual.trade(trade)
}

pub spec fn has_same_clocks(before: Mix, after: Mix) -> Bool { after.usual == before.usual }

pub fn Mix.resize_list(edit self, index: Size, songs: ListSize) {
  require index < @categories.size
  spec before = old @categories
  claim @categories == before.with_item_at(index, Category { ..before[index], songs })
  claim has_same_clocks(old self, self)

  @categories[index].songs = songs
}

// A different number of titles resizes the list to hold them.
spec fn size_with(titles: [Text], had: Size, songs: ListSize) -> ListSize {
  if titles.size != had and 1 <= titles.size <= 999 { titles.size } else { songs }
}

// Does nothing if the labels don't fit beside the other categories'.
pub fn Mix.relabel(edit self, index: Size, name: Str, titles: [Text]) {
  require index < @categories.size
  spec before = old @categories
  spec songs = size_with(titles, before[index].titles.size, before[index].songs)
  claim has_same_clocks(old self, self)
  claim if labels.fit(name, titles, before.without(index)) {
    @categories == before.with_item_at(index, Category { ..before[index], name, titles, songs })
  } else {
    identical(self, old self)
  }

  var others = copy @categories
  var category = others.remove(index)
  if labels.problem(name, titles, others) is not none { return }
  if titles.size != category.titles.size and ListSize.of(titles.size) is some(size) {
    category.songs = size
  }

  @categories[index] = Category { ..category, name, titles }
}

pub fn Mix.unused_color(self) -> Color? {
  Color.all.first_where(color => @categories.count(category => category.color == color) == 0)
}

proof fn colors_add_up(categories: [Category]) {
  claim categories.size
    == Color.all.sum(color => categories.count(category => category.color == color))
}

const new_list_size = 31

// A new category has no slots until one is traded to it. Returns its index, or none if the mix has
// no room for another, or its labels don't fit.
pub fn Mix.add_category(edit self, name: Str, titles: [Text]) -> Size? {
  spec before = old @categories
  spec songs = size_with(titles, 0, new_list_size)
  claim (result is not none) == (before.size < 6 and labels.fit(name, titles, before))
  claim if result is some(index) {
    added = Category { name, color: @categories[index].color, songs, titles }
    index == before.size
      and @categories == before + [added]
      and clock.has_new_category(old @usual, @usual)
  } else {
    identical(self, old self)
  }

  proof colors_add_up(@categories)
  color = try @unused_color()
  if labels.problem(name, titles, @categories) is not none { return none }
  size = ListSize.of(titles.size) else new_list_size
  @categories.push(Category { name, color, songs: size, titles })
  @usual.add_category()
  @categories.size - 1
}

// The heir takes over the slots of the category that goes.
pub fn Mix.remove_category(edit self, index: Size, heir: Size) {
  require index < @categories.size and heir < @categories.size and index != heir
  claim @categories == (old @categories).without(index)
  claim clock.is_inherited(old @usual, @usual, index, heir)

  @usual.remove_category(index, heir)
  _ = @categories.remove(index)
}
