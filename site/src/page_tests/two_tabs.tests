// What another tab does to an open form or menu. Neither tab's work may be lost without a word.
import test_tabs { BrowserTab, css, open_tab }
import ../rules/clock { Trade }
import ../rules/examples { morning_drive, on }
import ../rules/mix { Mix }
import ../rules/samples
import ./steps {
  add_category, add_daypart, alerts, category_names, clocks, compared_names, expect_true_forecast,
  open_with, percents, remove_category, remove_daypart, save_as, set_titles, shares, store_mix,
  stored_mix, trade, type_category, type_daypart, type_titles,
}

with test_tabs

// A category's form

test "a category's form stays with its category when another tab removes the one above" {
  (first, second) = (open_tab("/"), open_tab("/"))
  first.click("Edit New songs")
  first.type("Name", "Fresh")
  remove_category(second, "Hits", "Oldies")
  first.click("Save")
  expect category_names(first) == ["Fresh", "Oldies"]
}

test "a category's form warns before it replaces titles that another tab has saved since it opened" {
  (first, second) = (open_tab("/"), open_tab("/"))
  first.click("Edit Hits")
  first.type("Name", "Power")
  set_titles(second, "Hits", "Jolene\nRespect")
  expect alerts(first) == [
    "Another tab has changed this category's name or titles, or put a new one in its place. Saving replaces “Hits”, and removing takes “Hits” away.",
  ]
  first.click("Replace")
  expect category_names(second) == ["Power", "New songs", "Oldies"]
}

test "a category's form keeps its titles when another tab removes its category, and can add it again" {
  (first, second) = (open_tab("/"), open_tab("/"))
  type_titles(first, "Hits", "Jolene\nRespect")
  remove_category(second, "Hits", "Oldies")
  expect alerts(first) == ["Another tab has removed this category. Saving adds it again."]
  first.click("Save")
  expect shares(first) == ["3", "9", "0"] and first.value("Songs in Hits") == "2"
}

test "a category's form edits its category again once another tab has undone its removal" {
  set_time_limit(120s)
  (first, second) = (open_tab("/"), open_tab("/"))
  first.click("Edit Hits")
  first.type("Name", "Power")
  remove_category(second, "Hits", "Oldies")
  expect first.texts(css("dialog h2")) == ["Add a category"]
  expect alerts(first) == ["Another tab has removed this category. Saving adds it again."]

  second.click("Undo")
  expect first.texts(css("dialog h2")) == ["Edit category"]
  expect alerts(first) == []
  first.click("Save")
  expect category_names(first) == ["Power", "New songs", "Oldies"]
  expect shares(first) == ["5", "3", "4"] and first.value("Songs in Power") == "20"
}

test "a category's form leaves alone a category that another tab has added in place of its own" {
  set_time_limit(120s)
  (first, second) = (open_tab("/"), open_tab("/"))
  first.click("Edit Hits")
  remove_category(second, "Hits", "Oldies")
  add_category(second, "Jazz", titles: "So What\nTake Five\nNaima")
  expect alerts(first) == ["Another tab has removed this category. Saving adds it again."]
  expect first.texts(css("dialog button")) == ["Cancel", "Save"]

  first.click("Save")
  expect category_names(first) == ["New songs", "Oldies", "Jazz", "Hits"]
  expect shares(first) == ["3", "9", "0", "0"]
  first.click("Edit Jazz")
  expect first.value(css("textarea")) == "So What\nTake Five\nNaima"
}

test "a title that another tab has just taken can't be saved" {
  (first, second) = (open_tab("/"), open_tab("/"))
  type_titles(first, "Hits", "Jolene")
  set_titles(second, "Oldies", "Jolene")
  expect first.is_visible("“Jolene” is already in Oldies.") and first.is_disabled("Save")
}

test "a new category can't be saved once another tab has added the sixth" {
  (first, second) = (open_tab("/"), open_tab("/"))
  type_category(first, "Mine")
  for name in ["Local", "Soul", "Live"] { add_category(second, name) }
  expect first.is_disabled("Save") and first.is_visible("The mix has no room for another category.")
}

test "a removed category can't be added again if a newcomer has its title, or the last place" {
  set_time_limit(120s)
  (first, second) = (open_tab("/"), open_tab("/"))
  type_titles(first, "Hits", "Naima")
  remove_category(second, "Hits", "Oldies")
  add_category(second, "Jazz")
  set_titles(second, "Jazz", "Naima")
  expect first.is_visible("“Naima” is already in Jazz.") and first.is_disabled("Save")

  first.type(css("textarea"), "Jolene")
  for name in ["Local", "Soul", "Live"] { add_category(second, name) }
  expect first.is_disabled("Save")
    and alerts(first) == [
      "The mix has no room for another category.",
      "Another tab has removed this category. Saving adds it again.",
    ]
}

test "a category's form foretells the list after another tab has retitled and shrunk it, or removed it" {
  (typed, is_removed) = (each("", "A\nB\nC"), each(false, true))
  var mix = samples.first_mix()
  tab = open_with(mix)
  type_titles(tab, "Hits", typed)
  mix.relabel(0, "Hits", ["X", "Y", "Z"])
  mix.resize_list(0, 2)
  if is_removed { mix.remove_category(0, 1) }
  store_mix(tab, mix)
  expect_true_forecast(tab, typed, if is_removed { none } else { 2 })
}

test "a category's form that slept through another tab's work doesn't save the old mix over it" {
  tab = open_with(starting_mix())
  tab.click("Edit Hits")
  var theirs = starting_mix()
  _ = theirs.add_category("Jazz", ["Naima"])
  tab.hide()
  store_mix(tab, theirs, is_heard: false)
  tab.show()
  tab.click("Save")
  expect stored_mix(tab) == theirs
}

// A daypart's form

test "a daypart's form warns before it replaces what another tab has saved since it opened" {
  first = open_with(morning_drive())
  second = open_tab("/")
  for tab in [first, second] { tab.click("Edit the daypart Morning drive") }
  first.type("End", "9 am")
  second.type("Name", "Breakfast")
  second.click("Save")
  expect alerts(first) == [
    "Another tab has changed this daypart's name or times, or put a new one in its place. Saving replaces “Breakfast”, and removing takes “Breakfast” away.",
  ]
  first.click("Replace")
  expect clocks(second)[1] == "Morning drive" and second.is_visible("Mon–Fri, 6 am to 9 am")
  expect shares(second) == ["4", "3", "1"]
}

test "a daypart's form can add its daypart again when another tab removes it" {
  first = open_with(morning_drive())
  second = open_tab("/")
  first.click("Edit the daypart Morning drive")
  remove_daypart(second, "Morning drive")
  expect alerts(first)
    == ["Another tab has removed this daypart. Saving adds it again, as a copy of the usual hour."]
  first.click("Save")
  expect clocks(second)[1] == "Morning drive" and shares(first) == ["5", "3", "4"]
}

test "a daypart's form leaves alone a daypart that another tab has added in place of its own" {
  set_time_limit(120s)
  (first, second) = (open_tab("/"), open_tab("/"))
  add_daypart(first, "Morning", "Mon Tue Wed Thu Fri", "6 am", "10 am")
  first.click("Edit the daypart Morning")
  first.type("End", "11 am")
  remove_daypart(second, "Morning")
  add_daypart(second, "Night", "Mon Tue Wed Thu Fri", "10 pm", "2 am")
  trade(second, "Fewer slots for Hits", "Give a slot to Oldies")
  expect alerts(first)
    == ["Another tab has removed this daypart. Saving adds it again, as a copy of the usual hour."]
  expect first.texts(css("dialog button")) == ["Cancel", "Save"]

  first.click("Save")
  expect clocks(first) == ["Usual hour", "Night", "Morning"] and shares(first) == ["5", "3", "4"]
  expect first.texts(css(".clocks small"))[1..]
    == ["Mon–Fri, 10 pm to 2 am the next day", "Mon–Fri, 6 am to 11 am"]
  first.type("Clock", "Night")
  expect shares(first) == ["4", "3", "5"]
}

test "a removed daypart can't be added again if a newcomer has its hours, but Undo brings it back" {
  set_time_limit(120s)
  first = open_with(morning_drive())
  second = open_tab("/")
  first.click("Edit the daypart Morning drive")
  remove_daypart(second, "Morning drive")
  add_daypart(second, "Brunch", "Tue", "9 am", "12 pm")
  expect alerts(first)[0] == "Tuesday 9 am is already in Brunch." and first.is_disabled("Save")

  for _ in 0..2 { second.click("Undo") }
  expect alerts(first) == []
  first.click("Save")
  expect clocks(first) == ["Usual hour", "Morning drive"] and shares(first) == ["4", "3", "1"]
}

test "a sixth daypart can't be saved while another tab's has its place, and keeps its long name" {
  set_time_limit(120s)
  first = open_tab("/")
  for day in "Mon Tue Wed Thu Fri".words() { add_daypart(first, day, day, "6 am", "10 am") }
  name = "Sunday morning with the breakfast team"
  type_daypart(first, name, "Sun", "6 am", "10 am")
  second = open_tab("/")
  add_daypart(second, "Sat", "Sat", "6 am", "10 am")
  expect alerts(first) == ["The mix has no room for another daypart."] and first.is_disabled("Save")

  second.click("Undo")
  expect alerts(first) == []
  first.click("Save")
  expect first.texts(css(".clocks li:last-child :is(.mark, strong)")) == ["F", name]

  // Only a category's name has a limit.
  first.click("Edit Hits")
  first.type("Name", name)
  expect first.value("Name") == name[..30]
}

// The other forms, and a menu

test "a listener's form warns before it replaces times that another tab has saved since it opened" {
  (first, second) = (open_tab("/"), open_tab("/"))
  first.click("Change times")
  second.click("Change times")
  second.type("First from", "06:00")
  second.click("Save")
  expect alerts(first) == ["Another tab has changed these times."]
  first.click("Replace")
  expect percents(second)[0] == "39%"
}

test "two tabs can each save a mix" {
  (first, second) = (open_tab("/"), open_tab("/"))
  first.click("Save mix")
  first.type("Name", "North")
  save_as(second, "South")
  first.click("Save")
  expect compared_names(second)[4..] == ["South", "North"]
}

test "a menu closes when another tab removes its clock" {
  first = open_with(morning_drive())
  second = open_tab("/")
  first.type("Clock", "Morning drive")
  first.click("More slots for Hits")
  expect first.count(css(".trade")) == 3
  remove_daypart(second, "Morning drive")
  expect first.count(css(".trade")) == 0 and shares(first) == ["5", "3", "4"]
}

// Each single change, against each form

type Kind = category | daypart

// A short hour is quick to draw.
fn Kind.small_mix(self) -> Mix {
  var it = samples.three_way((1, 20), (1, 25), (1, 220))
  if self == :daypart {
    _ = it.add_daypart("Early", on([0], 4, 6))
    _ = it.add_daypart("Late", on([0], 20, 22))
  }

  it
}

// What the other tab does to that mix, which kind of form is open, and whether it's in the way.
table Change      | kind: Kind | stops_editing: Bool | stops_adding: Bool {
  trade           | :category  | false               | false
  resize_hits     | :category  | false               | false
  rename_hits     | :category  | true                | false
  title_hits      | :category  | true                | false
  title_oldies    | :category  | false               | false
  remove_hits     | :category  | true                | false
  replace_hits    | :category  | true                | false
  fill_categories | :category  | false               | true
  trade_in_late   | :daypart   | false               | false
  remove_category | :daypart   | false               | false
  remove_early    | :daypart   | false               | false
  rename_late     | :daypart   | true                | false
  move_late       | :daypart   | true                | false
  remove_late     | :daypart   | true                | false
  replace_late    | :daypart   | true                | false
  take_the_name   | :daypart   | true                | true
  take_the_hours  | :daypart   | true                | true
  fill_dayparts   | :daypart   | false               | true
}

fn Change.made(self) -> Mix {
  var it = @kind.small_mix()
  match self {
    :trade => it.trade(none, Trade { giver: 0, taker: 1 })
    :resize_hits => it.resize_list(0, 21)
    :rename_hits => it.relabel(0, "Theirs", [])
    :title_hits => it.relabel(0, "Hits", ["Their song"])
    :title_oldies => it.relabel(2, "Oldies", ["Their song"])
    :remove_hits | :remove_category => it.remove_category(0, 1)
    :replace_hits => {
      it.remove_category(0, 1)
      _ = it.add_category("Theirs", ["Their song"])
    }
    :fill_categories => for name in ["Local", "Soul", "Live"] { _ = it.add_category(name, []) }
    :trade_in_late => it.trade(1, Trade { giver: 0, taker: 1 })
    :remove_early => it.remove_daypart(0)
    :rename_late => it.change_daypart(1, "Theirs", on([0], 20, 22))
    :move_late => it.change_daypart(1, "Late", on([1], 20, 22))
    :remove_late => it.remove_daypart(1)
    :replace_late => {
      it.remove_daypart(1)
      _ = it.add_daypart("Theirs", on([3], 1, 2))
    }
    :take_the_name => it.change_daypart(0, "MINE", on([0], 4, 6))
    :take_the_hours => it.change_daypart(0, "Early", on([0], 22, 6))
    :fill_dayparts => for day in 1..5 { _ = it.add_daypart("Day {day}", on([day], 0, 0)) }
  }

  it
}

// Each form is given the name Mine, and leaves this value in one other field.
table Form     | field: Str                       | value: Str {
  add_category | "textarea"                       | "My song"
  edit_hits    | "textarea"                       | "My song"
  add_daypart  | ".times label:last-child select" | "0"
  edit_late    | ".times label:last-child select" | "23"
}

fn Kind.form(self, is_adding: Bool) -> Form {
  match self {
    :category => if is_adding { :add_category } else { :edit_hits }
    :daypart => if is_adding { :add_daypart } else { :edit_late }
  }
}

fn Form.fill_in(self, tab: BrowserTab) {
  match self {
    :add_category => type_category(tab, "Mine", titles: "My song")
    :edit_hits => {
      type_titles(tab, "Hits", "My song")
      tab.type("Name", "Mine")
    }
    :add_daypart => type_daypart(tab, "Mine", "Mon", "11 pm", "12 am")
    :edit_late => {
      tab.click("Edit the daypart Late")
      tab.type("Name", "Mine")
      tab.type("End", "11 pm")
    }
  }
}

fn Form.save(self, edit it: Mix) {
  match self {
    :add_category => _ = it.add_category("Mine", ["My song"])
    :edit_hits => it.relabel(0, "Mine", ["My song"])
    :add_daypart => _ = it.add_daypart("Mine", on([0], 23, 0))
    :edit_late => {
      late = it.dayparts.find_where(daypart => daypart.name == "Late") else panic("it has gone")
      it.change_daypart(late, "Mine", on([0], 20, 23))
    }
  }
}

test "a form saves beside another tab's change, or else keeps what was typed and says why" {
  set_time_limit(120s)
  (is_adding, change) = (each(false, true), Change.all[each(0..Change.all.size)])
  form = change.kind.form(is_adding)
  tab = open_with(change.kind.small_mix())
  form.fill_in(tab)
  var expected = change.made()
  store_mix(tab, expected)

  is_stopped = if is_adding { change.stops_adding } else { change.stops_editing }
  expect alerts(tab).size == Int(is_stopped)
  expect tab.value("Name") == "Mine" and tab.value(css(form.field)) == form.value
  if not is_stopped {
    tab.click("Save")
    form.save(edit expected)
  }

  expect stored_mix(tab) == expected
}

// Any run of removals, additions, renamings and undos. A form changes only its own category or
// daypart, or else one that it has named.

// The form is opened on Hits, which is the name of the first category and of the first daypart.
// Its place is that category's color, or that daypart's letter. An hour of one song is quick to
// draw.
fn starting_mix() -> Mix {
  var it = samples.three_way((0, 5), (1, 5), (0, 5))
  _ = it.add_daypart("Hits", on([0], 4, 6))
  _ = it.add_daypart("Late", on([0], 20, 22))
  it
}

fn Kind.in_place(self, it: Mix) -> Size? {
  match self {
    :category => it.categories.find_where(category => category.color == :violet)
    :daypart => it.dayparts.find_where(daypart => daypart.letter == :a)
  }
}

fn Kind.name_at(self, it: Mix, at: Size) -> Text {
  if self == :category { it.categories[at].name } else { it.dayparts[at].name }
}

// A category's slots go to the first of the others.
fn Kind.remove(self, edit it: Mix, at: Size) {
  if self == :category { it.remove_category(at, Int(at == 0)) } else { it.remove_daypart(at) }
}

// Adds one, or changes the one `at` an index. Its title or day goes by `serial`, which is 0 for the
// form.
fn Kind.save(self, edit it: Mix, at: Size?, name: Str, serial: Int) {
  (titles, times) = (["Song {serial}"], on([serial], 4, 7))
  match (self, at) {
    (:category, some(index)) => it.relabel(index, name, titles)
    (:category, none) => _ = it.add_category(name, titles)
    (:daypart, some(index)) => it.change_daypart(index, name, times)
    (:daypart, none) => _ = it.add_daypart(name, times)
  }
}

table Name | text: Str {
  same     | "Hits"
  jazz     | "Jazz"
  soul     | "Soul"
}

// What the other tab does in the form's place. To swap is to remove, and then add.
type Step = remove | add(Name) | swap(Name) | change(Name) | undo
type Steps = List<Step> where 1 <= it.size <= 4

// Only the other tab knows for sure whether what's in the place is the form's own.
type Truth { mix: Mix, is_own: Bool }

// Each mix that the other tab stores, in order.
fn history(kind: Kind, steps: [Step]) -> List<Truth> {
  var now = Truth { mix: starting_mix(), is_own: true }
  var stored = List<Truth>(), undoable = List<Truth>()
  for number, step in steps {
    if step is (:remove | :swap(_)) and kind.in_place(now.mix) is some(at) {
      undoable.push(now)
      kind.remove(edit now.mix, at)
      now.is_own = false
      stored.push(now)
    }

    match step {
      :remove => {}
      :undo => now = undoable.pop() else now
      :add(name) | :swap(name) | :change(name) => {
        undoable.push(now)
        at = if step is :change(_) { kind.in_place(now.mix) } else { none }
        kind.save(edit now.mix, at, name.text, number + 1)
      }
    }

    stored.push(now)
  }

  stored
}

// A tab that the browser has put to sleep hears only the last change, or none at all.
type Hearing = each_change | the_last | nothing

test "a form saves or removes only its own, unless it has named another" (
  kind: Kind,
  steps: Steps,
  hearing: Hearing,
  is_removing: Bool,
) {
  set_time_limit(240s)
  tab = open_with(starting_mix())
  if kind == :category {
    type_titles(tab, "Hits", "Song 0")
  } else {
    tab.click("Edit the daypart Hits")
    tab.type("End", "7 am")
  }

  (stored, hears_each) = (history(kind, steps), hearing == :each_change)
  tab.hide()
  for it in stored[if hears_each { 0 } else { stored.size - 1 }..] {
    store_mix(tab, it.mix, is_heard: hearing != :nothing)
  }

  tab.show()
  Truth { mix: theirs, is_own } = stored[stored.size - 1]
  target = if is_own or not hears_each { kind.in_place(theirs) } else { none }
  expect alerts(tab).any(it => it.contains("has removed")) == (target is none)
  if target is some(at) and not is_own {
    expect alerts(tab).any(it => it.contains("“{kind.name_at(theirs, at)}”"))
  }

  remove = css(".removal button:first-child, dialog footer .ghost")
  expect tab.count(remove) == Int(target is not none)
  var expected = copy theirs
  if is_removing and target is some(at) {
    kind.remove(edit expected, at)
    tab.click(remove)
  } else {
    kind.save(edit expected, target, "Hits", 0)
    expect tab.is_disabled(css("dialog .primary")) == (expected == theirs)
    if expected != theirs { tab.click(css("dialog .primary")) }
  }

  expect stored_mix(tab) == expected
}
