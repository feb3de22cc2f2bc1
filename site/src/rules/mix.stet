// A mix has the station's categories, and the clocks that divide its hours among them. A category
// is known by its index in the mix. So is a daypart, where none stands for the usual hour.
import json { Json }
import ./calendar { hours_in_week }
import ./clock { Clock, HourSize, Trade }
import ./daypart { Daypart, Letter, Times }
import ./labels
import ./rotation { ListSize, Pace, Rotation, Share }

// Each category of a mix has a color of its own, which limits how many there can be.
pub type Color = violet | teal | gold | blue | pink | lime

// `titles` name the first songs on the list. Any beyond its size are kept in case it grows again.
pub data Category { name: Text, color: Color, songs: ListSize, titles: List<Text> = [] }

// Other files can't write these fields, so only the functions here have to keep a share for each
// category in each clock, and the names, titles and dayparts apart.
pub type Mix {
  pub readonly categories: List<Category>,
  pub readonly usual: Clock,
  pub readonly dayparts: List<Daypart> = [],
}
  claim @usual.shares.size == @categories.size
  claim can_schedule(@dayparts, @categories.size)
  claim have_own_colors(@categories)
  claim labels.all_fit(@categories)

fn have_own_colors(categories: [Category]) -> Bool {
  Color.all.all(color => categories.count(category => category.color == color) <= 1)
}

fn have_own_letters(dayparts: [Daypart]) -> Bool {
  Letter.all.all(letter => dayparts.count(it => it.letter == letter) <= 1)
}

spec fn can_schedule(dayparts: [Daypart], categories: Int) -> Bool {
  have_own_letters(dayparts)
    and daypart.all_fit(dayparts)
    and every it in dayparts { it.clock.shares.size == categories }
}

// Returns none unless each category has a share in each clock, their colors and labels differ, and
// the dayparts fit together.
pub fn Mix.from(
  take categories: List<Category>,
  take usual: Clock,
  take dayparts: List<Daypart> = [],
) -> Mix? {
  claim (result is not none)
    == (have_own_colors(categories)
      and labels.all_fit(categories)
      and usual.shares.size == categories.size
      and can_schedule(dayparts, categories.size))
  claim if result is some(mix) {
    mix.categories == categories and mix.usual == usual and mix.dayparts == dayparts
  }

  if not have_own_colors(categories) or labels.have_problem(categories) { return none }
  if usual.shares.size != categories.size { return none }
  if dayparts.any(it => it.clock.shares.size != categories.size) { return none }
  if not have_own_letters(dayparts) or daypart.have_problem(dayparts) { return none }
  Mix { categories, usual, dayparts }
}

// A mix as it's stored or sent, which may not keep the rules. Its slots are the usual hour's.
// With no dayparts, it's written just as it was before there were any.
pub data Written {
  slots: HourSize,
  categories: List<WrittenCategory>,
  dayparts: List<Daypart>? = none,
}

pub Written is Json

pub data WrittenCategory {
  name: Text,
  color: Color,
  slots: Share,
  songs: ListSize,
  titles: List<Text> = [],
}

fn WrittenCategory.category(self) -> Category {
  Category { name: @name, color: @color, songs: @songs, titles: @titles }
}

pub fn Written.checked(self) -> Mix? {
  spec categories = @categories.map(it => it.category())
  claim (result is not none)
    == (have_own_colors(categories)
      and labels.all_fit(categories)
      and @categories.sum(it => it.slots) == @slots
      and can_schedule(@dayparts else [], categories.size))
  claim if result is some(mix) {
    mix.categories == categories
      and mix.usual.slots == @slots
      and mix.usual.shares == @categories.map(it => it.slots)
      and mix.dayparts == (@dayparts else [])
  }

  usual = try Clock.from(@categories.map(it => it.slots))
  if usual.slots != @slots { return none }
  Mix.from(@categories.map(it => it.category()), usual, dayparts: @dayparts else [])
}

pub Mix is StandIn {
  fn stand_in(self) -> Written {
    claim result.checked() == self

    categories = List.filled_by(@categories.size, index => {
      Category { name, color, songs, titles } = @categories[index]
      WrittenCategory { name, color, slots: @usual.shares[index], songs, titles }
    })

    dayparts = if @dayparts.is_empty() { none } else { some(@dayparts) }
    Written { slots: @usual.slots, categories, dayparts }
  }

  // The page once stored whatever names a link had. Those are mended and not refused, since one mix
  // that couldn't be read would take all the saved ones with it.
  fn from_stand_in(take written: Written) -> Mix? {
    claim if written.checked() is some(mix) { result == mix }

    written.checked()
      else Written {
        ..written,
        categories: labels.mended(written.categories),
        dayparts: written.dayparts.map(it => daypart.mended(it)),
      }.checked()
  }
}

pub Mix is Json

// Every hour of the week has exactly one clock. It's a daypart's just if that covers the hour.
pub fn Mix.daypart_at(self, hour: Size) -> Size? {
  require hour < hours_in_week
  claim @has_clock(result)
  claim every index, it in @dayparts { it.times.covers(hour) == (result == index) }

  for index, it in @dayparts {
    if it.times.has_hour(hour) { return index }
  }

  none
}

pub fn Mix.has_clock(self, owner: Size?) -> Bool {
  if owner is some(index) { index < @dayparts.size } else { true }
}

pub fn Mix.clock_of(self, owner: Size?) -> read Clock {
  require @has_clock(owner)

  if owner is some(index) { @dayparts[index].clock } else { @usual }
}

pub fn Mix.clock_name(self, owner: Size?) -> Str {
  require @has_clock(owner)

  if owner is some(index) { @dayparts[index].name } else { daypart.usual_name }
}

pub fn Mix.clock_at(self, hour: Size) -> read Clock {
  require hour < hours_in_week
  claim result.shares.size == @categories.size
  claim every it in @dayparts { not it.times.covers(hour) or result == it.clock }
  claim result == @usual or any it in @dayparts { it.times.covers(hour) }

  @clock_of(@daypart_at(hour))
}

pub fn Mix.rotations(self) -> List<Rotation> {
  claim result.size == @categories.size
  claim every index, it in result { it == @rotation(index) }

  List.filled_by(@categories.size, index => @rotation(index))
}

pub fn Mix.rotation(self, index: Size) -> Rotation {
  require index < @categories.size
  claim result.songs == @categories[index].songs
  claim every hour in 0..168 { result.slots_in(hour) == @clock_at(hour).shares[index] }

  Rotation { pace: Pace.from(@shares_of(index)), songs: @categories[index].songs }
}

// A category's slots in each hour of the week.
fn Mix.shares_of(self, index: Size) -> List<Share> {
  require index < @categories.size
  claim result.size == 168
  claim every hour, share in result { share == @clock_at(hour).shares[index] }

  List.filled_by(hours_in_week, hour => @clock_at(hour).shares[index])
}

// A list's pace goes by the clocks alone.
proof fn pace_is_kept(before: Mix, after: Mix, index: Size) {
  require has_same_clocks(before, after) and index < before.categories.size
  claim after.rotation(index).pace == before.rotation(index).pace

  prove after.shares_of(index) == before.shares_of(index)
}

// The dayparts are as they were, apart from their clocks.
spec fn have_same_dayparts(before: Mix, after: Mix) -> Bool {
  after.dayparts.size == before.dayparts.size and every at, it in before.dayparts {
    after.dayparts[at] == Daypart { ..it, clock: after.dayparts[at].clock }
  }
}

// Trades in one clock, and does nothing if that doesn't allow it.
pub fn Mix.trade(edit self, owner: Size?, trade: Trade) {
  require @has_clock(owner)
  claim @categories == old @categories and have_same_dayparts(old self, self)
  claim clock.is_traded((old self).clock_of(owner), @clock_of(owner), trade)
  claim owner is none or @usual == old @usual
  claim every at, it in old @dayparts { owner == at or @dayparts[at] == it }

  if owner is some(index) { @dayparts[index].clock.trade(trade) } else { @usual.trade(trade) }
}

spec fn has_same_clocks(before: Mix, after: Mix) -> Bool {
  after.usual == before.usual and after.dayparts == before.dayparts
}

// One list has this size, and all else is as it was.
pub spec fn is_resized(before: Mix, after: Mix, index: Size, songs: ListSize) -> Bool {
  resized = Category { ..before.categories[index], songs }
  after.categories == before.categories.with_item_at(index, resized)
    and has_same_clocks(before, after)
}

pub fn Mix.resize_list(edit self, index: Size, songs: ListSize) {
  require index < @categories.size
  claim is_resized(old self, self, index, songs)

  @categories[index].songs = songs
}

// Resizing a list changes the size of its rotation, and nothing else about any rotation.
pub proof fn resizing_changes_one_rotation(before: Mix, after: Mix, index: Size, songs: ListSize) {
  require index < before.categories.size and is_resized(before, after, index, songs)

  spec resized = Rotation { ..before.rotation(index), songs }
  claim after.rotations() == before.rotations().with_item_at(index, resized)

  prove every at in 0..before.categories.size {
    after.rotation(at).pace == before.rotation(at).pace
  } by {
    pace_is_kept(before, after, at)
  }
}

// A different number of titles resizes the list to hold them.
spec fn size_with(titles: [Text], had: Size, songs: ListSize) -> ListSize {
  if titles.size != had and 1 <= titles.size <= 999 { titles.size } else { songs }
}

const new_list_size = 31

// The size that a category's list has once it's given these titles. With none, it's a new one's.
pub fn size_after(category: Category?, titles: [Text]) -> ListSize {
  claim result
    == size_with(titles, category?.titles.size else 0, category?.songs else new_list_size)

  it = category else return ListSize.of(titles.size) else new_list_size
  if titles.size == it.titles.size { it.songs } else { ListSize.of(titles.size) else it.songs }
}

// Does nothing if the labels don't fit beside the other categories'.
pub fn Mix.relabel(edit self, index: Size, name: Str, titles: [Text]) {
  require index < @categories.size
  spec before = old @categories
  spec songs = size_with(titles, before[index].titles.size, before[index].songs)
  claim has_same_clocks(old self, self)
  claim if labels.fit(name, titles, before.without(index)) {
    @categories == before.with_item_at(index, Category { ..before[index], name, titles, songs })
  } else {
    identical(self, old self)
  }

  var others = copy @categories
  category = others.remove(index)
  if labels.problem(name, titles, others) is not none { return }
  @categories[index] = Category { ..category, name, titles, songs: size_after(category, titles) }
}

pub fn Mix.unused_color(self) -> Color? {
  Color.all.first_where(color => @categories.count(category => category.color == color) == 0)
}

proof fn colors_add_up(categories: [Category]) {
  claim categories.size
    == Color.all.sum(color => categories.count(category => category.color == color))
}

// A new category has no slots until one is traded to it. Returns its index, or none if the mix has
// no room for another, or its labels don't fit.
pub fn Mix.add_category(edit self, name: Str, titles: [Text]) -> Size? {
  spec before = old @categories
  spec songs = size_with(titles, 0, new_list_size)
  claim (result is not none) == (before.size < 6 and labels.fit(name, titles, before))
  claim if result is some(index) {
    added = Category { name, color: @categories[index].color, songs, titles }
    index == before.size
      and @categories == before + [added]
      and have_same_dayparts(old self, self)
      and clock.has_new_category(old @usual, @usual)
      and every at, it in old @dayparts { clock.has_new_category(it.clock, @dayparts[at].clock) }
  } else {
    identical(self, old self)
  }

  proof colors_add_up(@categories)
  color = try @unused_color()
  if labels.problem(name, titles, @categories) is not none { return none }
  @categories.push(Category { name, color, songs: size_after(none, titles), titles })
  @usual.add_category()
  for edit it in @dayparts { it.clock.add_category() }
  @categories.size - 1
}

// The heir takes over the slots of the category that goes, in every clock.
pub fn Mix.remove_category(edit self, index: Size, heir: Size) {
  require index < @categories.size and heir < @categories.size and index != heir
  claim @categories == (old @categories).without(index)
  claim have_same_dayparts(old self, self)
  claim clock.is_inherited(old @usual, @usual, index, heir)
  claim every at, it in old @dayparts {
    clock.is_inherited(it.clock, @dayparts[at].clock, index, heir)
  }

  @usual.remove_category(index, heir)
  for edit it in @dayparts { it.clock.remove_category(index, heir) }
  _ = @categories.remove(index)
}

pub fn Mix.unused_letter(self) -> Letter? {
  Letter.all.first_where(letter => @dayparts.count(it => it.letter == letter) == 0)
}

proof fn letters_add_up(dayparts: [Daypart]) {
  claim dayparts.size == Letter.all.sum(letter => dayparts.count(it => it.letter == letter))
}

// A new daypart starts as a copy of the usual hour. Returns its index, or none if the mix has no
// room for another, or it doesn't fit.
pub fn Mix.add_daypart(edit self, name: Str, times: Times) -> Size? {
  spec before = old @dayparts
  claim @categories == old @categories and @usual == old @usual
  claim (result is not none) == (before.size < 6 and daypart.fits(name, times, before))
  claim if result is some(index) {
    added = Daypart { letter: @dayparts[index].letter, name, times, clock: @usual }
    index == before.size and @dayparts == before + [added]
  } else {
    identical(self, old self)
  }

  proof letters_add_up(@dayparts)
  letter = try @unused_letter()
  if daypart.problem(name, times, @dayparts) is not none { return none }
  @dayparts.push(Daypart { letter, name, times, clock: @usual })
  @dayparts.size - 1
}

// Does nothing if the name and times don't fit beside the other dayparts'.
pub fn Mix.change_daypart(edit self, index: Size, name: Str, times: Times) {
  require index < @dayparts.size
  spec before = old @dayparts
  claim @categories == old @categories and @usual == old @usual
  claim if daypart.fits(name, times, before.without(index)) {
    @dayparts == before.with_item_at(index, Daypart { ..before[index], name, times })
  } else {
    identical(self, old self)
  }

  var others = copy @dayparts
  changed = others.remove(index)
  if daypart.problem(name, times, others) is not none { return }
  @dayparts[index] = Daypart { ..changed, name, times }
}

// Its hours go back to the usual hour.
pub fn Mix.remove_daypart(edit self, index: Size) {
  require index < @dayparts.size
  claim @categories == old @categories and @usual == old @usual
  claim @dayparts == (old @dayparts).without(index)

  _ = @dayparts.remove(index)
}
