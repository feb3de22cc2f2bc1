// Steps that several of the page's tests take.
import json
import test_tabs { BrowserTab, css, open_blank_tab }
import ./rules/mix { Mix }

pub fn trade(tab: BrowserTab, button: Str, choice: Str) {
  tab.click(button)
  tab.click(css(".trade strong", text: choice))
}

pub fn set_songs(tab: BrowserTab, category: Str, songs: Str) {
  tab.type("Songs in {category}", songs)
  tab.press("enter")
}

pub fn open_with(mix: Mix) -> BrowserTab {
  tab = open_blank_tab()
  tab.store(:local, "mix", json.encode(mix))
  tab.visit("/")
  tab
}

pub fn stored_mix(tab: BrowserTab) -> Mix {
  json.decode<Mix>(tab.stored(:local, "mix") else panic("no mix is stored"))
}

// Fills in the form for a new daypart, without saving it. `days` are such as "Sat Sun".
pub fn type_daypart(tab: BrowserTab, name: Str, days: Str, start: Str, end: Str) {
  tab.click("Add a daypart")
  tab.type("Name", name)
  for day in days.words() { tab.click(css("dialog label", text: day)) }
  tab.type("Start", start)
  tab.type("End", end)
}

pub fn add_daypart(tab: BrowserTab, name: Str, days: Str, start: Str, end: Str) {
  type_daypart(tab, name, days, start, end)
  tab.click("Save")
}

pub fn clocks(tab: BrowserTab) -> List<Text> { tab.texts(css(".clocks strong")) }

pub fn shares(tab: BrowserTab) -> List<Text> { tab.texts(css(".strip output")) }

pub fn list_sizes(tab: BrowserTab) -> List<Text> {
  tab.texts(css(".strip .name")).map(name => tab.value("Songs in {name}"))
}

pub fn turnovers(tab: BrowserTab) -> List<Text> { tab.texts(css(".turnover")) }

// The page has the mix that `examples.morning_drive` makes.
pub fn expect_morning_drive(tab: BrowserTab) {
  expect clocks(tab) == ["Usual hour", "Morning drive"] and tab.is_visible("Mon–Fri, 6 am to 10 am")
  expect tab.texts(css(".percent")) == ["27%", "14%", "58%", "29%"]
  expect tab.count(css(".discs .disc")) == 75 and tab.count(css(".play.repeat")) == 286
  tab.type("Clock", "Morning drive")
  expect shares(tab) == ["4", "3", "1"]
  tab.type("Clock", "Usual hour")
  expect shares(tab) == ["5", "3", "4"]
}

// An element's one inline style, without the spacing that a browser may add.
pub fn style_of(tab: BrowserTab, target: Str) -> Text {
  (tab.attribute(target, "style") else "").replace(" ", "").replace(";", "")
}
