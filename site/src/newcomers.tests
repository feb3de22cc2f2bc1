// Whatever another tab removes, adds, renames or undoes, a form changes only its own category or
// daypart, or else one that it has named.
import test_tabs { css }
import ./rules/examples { on }
import ./rules/mix { Mix }
import ./rules/samples
import ./steps { alerts, open_with, store_mix, stored_mix, type_titles }

with test_tabs

// The form is opened on Hits, which is the name of the first category and of the first daypart.
// Its place is that category's color, or that daypart's letter.
type Kind = category | daypart

// An hour of one song is quick to draw.
fn starting_mix() -> Mix {
  var it = samples.three_way((0, 5), (1, 5), (0, 5))
  _ = it.add_daypart("Hits", on([0], 4, 6))
  _ = it.add_daypart("Late", on([0], 20, 22))
  it
}

fn Kind.in_place(self, it: Mix) -> Size? {
  match self {
    :category => it.categories.find_where(category => category.color == :violet)
    :daypart => it.dayparts.find_where(daypart => daypart.letter == :a)
  }
}

fn Kind.name_at(self, it: Mix, at: Size) -> Text {
  if self == :category { it.categories[at].name } else { it.dayparts[at].name }
}

// A category's slots go to the first of the others.
fn Kind.remove(self, edit it: Mix, at: Size) {
  if self == :category { it.remove_category(at, Int(at == 0)) } else { it.remove_daypart(at) }
}

// Adds one, or changes the one `at` an index. Its title or day goes by `serial`, which is 0 for the
// form.
fn Kind.save(self, edit it: Mix, at: Size?, name: Str, serial: Int) {
  (titles, times) = (["Song {serial}"], on([serial], 4, 7))
  match (self, at) {
    (:category, some(index)) => it.relabel(index, name, titles)
    (:category, none) => _ = it.add_category(name, titles)
    (:daypart, some(index)) => it.change_daypart(index, name, times)
    (:daypart, none) => _ = it.add_daypart(name, times)
  }
}

table Name | text: Str {
  same     | "Hits"
  jazz     | "Jazz"
  soul     | "Soul"
}

// What the other tab does in the form's place. To swap is to remove, and then add.
type Step = remove | add(Name) | swap(Name) | change(Name) | undo
type Steps = List<Step> where 1 <= it.size <= 4

// Only the other tab knows for sure whether what's in the place is the form's own.
type Truth { mix: Mix, is_own: Bool }

// Each mix that the other tab stores, in order.
fn history(kind: Kind, steps: [Step]) -> List<Truth> {
  var now = Truth { mix: starting_mix(), is_own: true }
  var stored = List<Truth>(), undoable = List<Truth>()
  for number, step in steps {
    if step is (:remove | :swap(_)) and kind.in_place(now.mix) is some(at) {
      undoable.push(now)
      kind.remove(edit now.mix, at)
      now.is_own = false
      stored.push(now)
    }

    match step {
      :remove => {}
      :undo => now = undoable.pop() else now
      :add(name) | :swap(name) | :change(name) => {
        undoable.push(now)
        at = if step is :change(_) { kind.in_place(now.mix) } else { none }
        kind.save(edit now.mix, at, name.text, number + 1)
      }
    }

    stored.push(now)
  }

  stored
}

// A tab that the browser has put to sleep hears only the last change, or none at all.
type Hearing = each_change | the_last | nothing

test "a form saves or removes only its own, unless it has named another" (
  kind: Kind,
  steps: Steps,
  hearing: Hearing,
  is_removing: Bool,
) {
  set_time_limit(240s)
  tab = open_with(starting_mix())
  if kind == :category {
    type_titles(tab, "Hits", "Song 0")
  } else {
    tab.click("Edit the daypart Hits")
    tab.type("End", "7 am")
  }

  (stored, hears_each) = (history(kind, steps), hearing == :each_change)
  tab.hide()
  for it in stored[if hears_each { 0 } else { stored.size - 1 }..] {
    store_mix(tab, it.mix, is_heard: hearing != :nothing)
  }

  tab.show()
  Truth { mix: theirs, is_own } = stored[stored.size - 1]
  target = if is_own or not hears_each { kind.in_place(theirs) } else { none }
  expect alerts(tab).any(it => it.contains("has removed")) == (target is none)
  if target is some(at) and not is_own {
    expect alerts(tab).any(it => it.contains("“{kind.name_at(theirs, at)}”"))
  }

  remove = css(".removal button:first-child, dialog footer .ghost")
  expect tab.count(remove) == Int(target is not none)
  var expected = copy theirs
  if is_removing and target is some(at) {
    kind.remove(edit expected, at)
    tab.click(remove)
  } else {
    kind.save(edit expected, target, "Hits", 0)
    expect tab.is_disabled(css("dialog .primary")) == (expected == theirs)
    if expected != theirs { tab.click(css("dialog .primary")) }
  }

  expect stored_mix(tab) == expected
}

test "a form that slept through another tab's work doesn't save the old mix over it" {
  tab = open_with(starting_mix())
  tab.click("Edit Hits")
  var theirs = starting_mix()
  _ = theirs.add_category("Jazz", ["Naima"])
  tab.hide()
  store_mix(tab, theirs, is_heard: false)
  tab.show()
  tab.click("Save")
  expect stored_mix(tab) == theirs
}
