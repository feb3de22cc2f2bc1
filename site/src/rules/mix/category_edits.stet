// The changes that can be made to a mix's categories.
part of mix

// One list has this size, and all else is as it was.
pub spec fn is_resized(before: Mix, after: Mix, index: Size, songs: ListSize) -> Bool {
  resized = Category { ..before.categories[index], songs }
  after.categories == before.categories.with_item_at(index, resized)
    and has_same_clocks(before, after)
}

pub fn Mix.resize_list(edit self, index: Size, songs: ListSize) {
  require index < @categories.size
  claim is_resized(old self, self, index, songs)

  @categories[index].songs = songs
}

// Does nothing if the labels don't fit beside the other categories'.
pub fn Mix.relabel(edit self, index: Size, name: Str, titles: [Text]) {
  require index < @categories.size
  spec before = old @categories
  spec songs = size_with(titles, before[index].titles.size, before[index].songs)
  claim has_same_clocks(old self, self)
  claim if labels.fit(name, titles, before.without(index)) {
    @categories == before.with_item_at(index, Category { ..before[index], name, titles, songs })
  } else {
    identical(self, old self)
  }

  var others = copy @categories
  category = others.remove(index)
  if labels.problem(name, titles, others) is not none { return }
  @categories[index] = Category { ..category, name, titles, songs: size_after(category, titles) }
}

pub fn Mix.unused_color(self) -> Color? {
  Color.all.first_where(color => @categories.count(category => category.color == color) == 0)
}

// A new category has no slots until one is traded to it. Returns its index, or none if the mix has
// no room for another, or its labels don't fit.
pub fn Mix.add_category(edit self, name: Str, titles: [Text]) -> Size? {
  spec before = old @categories
  spec songs = size_with(titles, 0, new_list_size)
  claim (result is not none) == (before.size < 6 and labels.fit(name, titles, before))
  claim if result is some(index) {
    added = Category { name, color: @categories[index].color, songs, titles }
    index == before.size
      and @categories == before + [added]
      and have_same_dayparts(old self, self)
      and clock.has_new_category(old @usual, @usual)
      and every at, it in old @dayparts { clock.has_new_category(it.clock, @dayparts[at].clock) }
  } else {
    identical(self, old self)
  }

  proof colors_add_up(@categories)
  color = try @unused_color()
  if labels.problem(name, titles, @categories) is not none { return none }
  @categories.push(Category { name, color, songs: size_after(none, titles), titles })
  @usual.add_category()
  for edit it in @dayparts { it.clock.add_category() }
  @categories.size - 1
}

// The heir takes over the slots of the category that goes, in every clock.
pub fn Mix.remove_category(edit self, index: Size, heir: Size) {
  require index < @categories.size and heir < @categories.size and index != heir
  claim @categories == (old @categories).without(index)
  claim have_same_dayparts(old self, self)
  claim clock.is_inherited(old @usual, @usual, index, heir)
  claim every at, it in old @dayparts {
    clock.is_inherited(it.clock, @dayparts[at].clock, index, heir)
  }

  @usual.remove_category(index, heir)
  for edit it in @dayparts { it.clock.remove_category(index, heir) }
  _ = @categories.remove(index)
}
