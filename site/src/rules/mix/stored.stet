// A mix as it's stored or sent, and how one is read back and mended.
part of mix

// It may not keep the rules. Its slots are the usual hour's. With no dayparts, it's written just as
// it was before there were any.
pub data Written {
  slots: HourSize,
  categories: List<WrittenCategory>,
  dayparts: List<Daypart>? = none,
}

pub Written is Json

pub data WrittenCategory {
  name: Text,
  color: Color,
  slots: Share,
  songs: ListSize,
  titles: List<Text> = [],
}

fn WrittenCategory.category(self) -> Category {
  Category { name: @name, color: @color, songs: @songs, titles: @titles }
}

pub fn Written.checked(self) -> Mix? {
  spec categories = @categories.map(it => it.category())
  claim (result is not none)
    == (have_own_colors(categories)
      and labels.all_fit(categories)
      and @categories.sum(it => it.slots) == @slots
      and can_schedule(@dayparts else [], categories.size))
  claim if result is some(mix) {
    mix.categories == categories
      and mix.usual.slots == @slots
      and mix.usual.shares == @categories.map(it => it.slots)
      and mix.dayparts == (@dayparts else [])
  }

  usual = try Clock.from(@categories.map(it => it.slots))
  if usual.slots != @slots { return none }
  Mix.from(@categories.map(it => it.category()), usual, dayparts: @dayparts else [])
}

pub Mix is StandIn {
  fn stand_in(self) -> Written {
    claim result.checked() == self

    categories = List.filled_by(@categories.size, index => {
      Category { name, color, songs, titles } = @categories[index]
      WrittenCategory { name, color, slots: @usual.shares[index], songs, titles }
    })

    dayparts = if @dayparts.is_empty() { none } else { some(@dayparts) }
    Written { slots: @usual.slots, categories, dayparts }
  }

  // The page once stored whatever names a link had. Those are mended and not refused, since one mix
  // that couldn't be read would take all the saved ones with it.
  fn from_stand_in(take written: Written) -> Mix? {
    claim if written.checked() is some(mix) { result == mix }

    written.checked()
      else Written {
        ..written,
        categories: mended_categories(written.categories),
        dayparts: written.dayparts.map(it => daypart.mended(it)),
      }.checked()
  }
}

pub Mix is Json

// Gives a name to a category that has none, numbers a name that's taken, and drops any title that
// has come before.
fn mended_categories(take categories: List<WrittenCategory>) -> List<WrittenCategory> {
  var names = Set<Text>(), titles = Set<Text>()
  for edit it in categories {
    it.name = labels.mended_name(it.name, edit names)
    it.titles.truncate(max_songs)
    it.titles.retain(title => titles.add(name_key(title)))
  }

  categories
}
