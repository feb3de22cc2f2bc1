// The steps that the page's tests take, and the questions that they ask. One that only a single
// file needs is in that file.
import json
import test_tabs { BrowserTab, css, open_blank_tab }
import ../rules/mix { Mix }

// Storage

pub fn open_with(mix: Mix) -> BrowserTab {
  tab = open_blank_tab()
  store_mix(tab, mix)
  tab.visit("/")
  tab
}

// An open page takes this for another tab's change, which it may sleep through.
pub fn store_mix(tab: BrowserTab, mix: Mix, is_heard: Bool = true) {
  tab.store(:local, "mix", json.encode(mix), is_heard: is_heard)
}

pub fn stored_mix(tab: BrowserTab) -> Mix {
  json.decode<Mix>(tab.stored(:local, "mix") else panic("no mix is stored"))
}

// The hour

pub fn trade(tab: BrowserTab, button: Str, choice: Str) {
  tab.click(button)
  tab.click(css(".trade strong", text: choice))
}

pub fn set_songs(tab: BrowserTab, category: Str, songs: Str) {
  tab.type("Songs in {category}", songs)
  tab.press("enter")
}

pub fn category_names(tab: BrowserTab) -> List<Text> { tab.texts(css(".strip .name")) }

pub fn chosen_names(tab: BrowserTab) -> List<Text> { tab.texts(css(".strip.selected .name")) }

pub fn shares(tab: BrowserTab) -> List<Text> { tab.texts(css(".strip output")) }

pub fn list_sizes(tab: BrowserTab) -> List<Text> {
  category_names(tab).map(name => tab.value("Songs in {name}"))
}

pub fn turnovers(tab: BrowserTab) -> List<Text> { tab.texts(css(".turnover")) }

// Any form

pub fn alerts(tab: BrowserTab) -> List<Text> { tab.texts(css("dialog .alert")) }

// `days` are such as "Sat Sun".
pub fn toggle_days(tab: BrowserTab, days: Str) {
  for day in days.words() { tab.click(css("dialog label", text: day)) }
}

// Categories. Here and below, a step whose name begins with `type` leaves its form unsaved.

pub fn type_category(tab: BrowserTab, name: Str, titles: Str = "") {
  tab.click("Add a category")
  tab.type("Name", name)
  if not titles.is_empty() { tab.type(css("textarea"), titles) }
}

pub fn add_category(tab: BrowserTab, name: Str, titles: Str = "") {
  type_category(tab, name, titles: titles)
  tab.click("Save")
}

pub fn type_titles(tab: BrowserTab, category: Str, titles: Str) {
  tab.click("Edit {category}")
  tab.type(css("textarea"), titles)
}

pub fn set_titles(tab: BrowserTab, category: Str, titles: Str) {
  type_titles(tab, category, titles)
  tab.click("Save")
}

pub fn remove_category(tab: BrowserTab, name: Str, heir: Str) {
  tab.click("Edit {name}")
  tab.click("Remove, and give its slots to {heir}")
}

pub fn forecast(tab: BrowserTab) -> List<Text> { tab.texts(css("dialog [role=status] p")) }

// Saves the form, and compares what it foretold with the list that the page then plays.
pub fn expect_true_forecast(tab: BrowserTab, typed: Str, present: Int?) {
  told = forecast(tab)
  tab.click(css("dialog .primary"))
  list = tab.texts(css("[aria-label='Song to follow'] option")).filter_map(it => it.cut(' ').1)
  size = if present is some(songs) and songs != list.size {
    "The list will go from {songs.with_noun("song", "songs")} to {list.size}."
  } else {
    "The list will have {list.size.with_noun("song", "songs")}."
  }

  expect told.first() == size
  unplayed = typed.lines().filter(title => not title.is_blank() and not list.has(title))
  expect told.size == 1 + Int(not unplayed.is_empty())
  if unplayed.first() is some(title) {
    expect told[1].starts_with("{unplayed.size} title") and told[1].ends_with("“{title}”.")
  }
}

// Dayparts

pub fn type_daypart(tab: BrowserTab, name: Str, days: Str, start: Str, end: Str) {
  tab.click("Add a daypart")
  tab.type("Name", name)
  toggle_days(tab, days)
  tab.type("Start", start)
  tab.type("End", end)
}

pub fn add_daypart(tab: BrowserTab, name: Str, days: Str, start: Str, end: Str) {
  type_daypart(tab, name, days, start, end)
  tab.click("Save")
}

pub fn remove_daypart(tab: BrowserTab, name: Str) {
  tab.click("Edit the daypart {name}")
  tab.click("Remove")
}

pub fn clocks(tab: BrowserTab) -> List<Text> { tab.texts(css(".clocks strong")) }

// Listeners

pub fn choose_listener(tab: BrowserTab, listener: Str) { tab.click(css(".who", text: listener)) }

// Turns these days on or off for the chosen listener.
pub fn change_days(tab: BrowserTab, days: Str) {
  tab.click("Change times")
  toggle_days(tab, days)
  tab.click("Save")
}

// Leaves the chosen listener with this one spell, and turns any `toggled` days on or off.
pub fn set_spell(tab: BrowserTab, from: Str, until: Str, toggled: Str = "") {
  tab.click("Change times")
  toggle_days(tab, toggled)
  tab.type("First from", from)
  tab.type("First until", until)
  tab.type("Then from", "")
  tab.type("Then until", "")
  tab.click("Save")
}

pub fn percents(tab: BrowserTab) -> List<Text> { tab.texts(css(".percent")) }

// The rest of the page

pub fn look_back_to(tab: BrowserTab, day: Str) { tab.type("Flag the same hour as", day) }

pub fn save_as(tab: BrowserTab, name: Str) {
  tab.click("Save mix")
  tab.type("Name", name)
  tab.press("enter")
}

pub fn compared_names(tab: BrowserTab) -> List<Text> { tab.texts(css(".scores .mix strong")) }

pub fn download_week(tab: BrowserTab) -> Text {
  tab.click("Download the week")
  tab.downloads()[0].text()
}

// The page has the mix that `examples.morning_drive` makes.
pub fn expect_morning_drive(tab: BrowserTab) {
  expect clocks(tab) == ["Usual hour", "Morning drive"] and tab.is_visible("Mon–Fri, 6 am to 10 am")
  expect percents(tab) == ["27%", "14%", "58%", "29%"]
  expect tab.count(css(".discs .disc")) == 75 and tab.count(css(".play.repeat")) == 286
  tab.type("Clock", "Morning drive")
  expect shares(tab) == ["4", "3", "1"]
  tab.type("Clock", "Usual hour")
  expect shares(tab) == ["5", "3", "4"]
}

// An element's one inline style, without the spacing that a browser may add.
pub fn style_of(tab: BrowserTab, target: Str) -> Text {
  (tab.attribute(target, "style") else "").replace(" ", "").replace(";", "")
}
