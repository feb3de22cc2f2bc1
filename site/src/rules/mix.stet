// A mix has the station's categories, and the clocks that divide its hours among them. A category
// is known by its index in the mix. So is a daypart, where none stands for the usual hour.
import json { Json }
import unicode { name_key }
import ./calendar { hours_in_week }
import ./category { Category, Color, new_list_size, size_after, size_with }
import ./clock { Clock, HourSize, Trade }
import ./daypart { Daypart, Letter, Times }
import ./labels
import ./rotation { ListSize, Pace, Rotation, Share, max_songs }

part mix/stored, mix/schedule, mix/category_edits, mix/clock_edits, proofs/mix

// Other modules can't write these fields, so only this one and its parts have to keep a share for
// each category in each clock, and the names, titles and dayparts apart.
pub type Mix {
  pub readonly categories: List<Category>,
  pub readonly usual: Clock,
  pub readonly dayparts: List<Daypart> = [],
}
  claim @usual.shares.size == @categories.size
  claim can_schedule(@dayparts, @categories.size)
  claim have_own_colors(@categories)
  claim labels.all_fit(@categories)

fn have_own_colors(categories: [Category]) -> Bool {
  Color.all.all(color => categories.count(category => category.color == color) <= 1)
}

fn have_own_letters(dayparts: [Daypart]) -> Bool {
  Letter.all.all(letter => dayparts.count(it => it.letter == letter) <= 1)
}

spec fn can_schedule(dayparts: [Daypart], categories: Int) -> Bool {
  have_own_letters(dayparts)
    and daypart.all_fit(dayparts)
    and every it in dayparts { it.clock.shares.size == categories }
}

// Returns none unless each category has a share in each clock, their colors and labels differ, and
// the dayparts fit together.
pub fn Mix.from(
  take categories: List<Category>,
  take usual: Clock,
  take dayparts: List<Daypart> = [],
) -> Mix? {
  claim (result is not none)
    == (have_own_colors(categories)
      and labels.all_fit(categories)
      and usual.shares.size == categories.size
      and can_schedule(dayparts, categories.size))
  claim if result is some(mix) {
    mix.categories == categories and mix.usual == usual and mix.dayparts == dayparts
  }

  if not have_own_colors(categories) or labels.have_problem(categories) { return none }
  if usual.shares.size != categories.size { return none }
  if dayparts.any(it => it.clock.shares.size != categories.size) { return none }
  if not have_own_letters(dayparts) or daypart.have_problem(dayparts) { return none }
  Mix { categories, usual, dayparts }
}

spec fn has_same_clocks(before: Mix, after: Mix) -> Bool {
  after.usual == before.usual and after.dayparts == before.dayparts
}

// The dayparts are as they were, apart from their clocks.
spec fn have_same_dayparts(before: Mix, after: Mix) -> Bool {
  after.dayparts.size == before.dayparts.size and every at, it in before.dayparts {
    after.dayparts[at] == Daypart { ..it, clock: after.dayparts[at].clock }
  }
}
