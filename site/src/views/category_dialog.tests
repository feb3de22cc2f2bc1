import test_tabs { BrowserTab, css, open_tab }
import ../rules/samples
import ../steps {
  add_category, alerts, category_names, chosen_names, download_week, open_with, remove_category,
  set_songs, set_titles, shares, store_mix, trade, turnovers, type_category, type_titles,
}

with test_tabs

test "pasted titles become the list, and outlast a change of size or name" {
  tab = open_tab("/")
  set_titles(tab, "Hits", " Jolene\n\nRespect \nHelp!\n")
  options = css("[aria-label='Song to follow'] option")
  expect tab.texts(options) == ["1. Jolene", "2. Respect", "3. Help!"]

  tab.click("Fewer songs in Hits")
  tab.click("Edit Hits")
  tab.type("Name", "Power")
  tab.click("Save")
  expect tab.texts(options) == ["1. Jolene", "2. Respect"]
  for _ in 0..2 { tab.click("More songs in Power") }
  expect tab.texts(options)[2..] == ["3. Help!", "4. Power #4"]
}

fn forecast(tab: BrowserTab) -> List<Text> { tab.texts(css("dialog [role=status] p")) }

fn numbered(from: Int, to: Int) -> Text {
  List.filled_by(to - from + 1, at => "Song {from + at}").join("\n")
}

test "the form says that a title which is swapped in at the end of a shrunken list won't play" {
  set_time_limit(120s)
  tab = open_tab("/")
  set_titles(tab, "Hits", numbered(1, 20))
  tab.click(css(".offer strong", text: "Use 19 songs"))
  type_titles(tab, "Hits", "{numbered(2, 20)}\nNew Release")
  expect tab.is_enabled("Save")
    and forecast(tab) == [
      "The list will have 19 songs.",
      "1 title is past the list's end, and won't play: “New Release”.",
    ]

  tab.type(css("textarea"), "{numbered(3, 20)}\nNew Release")
  expect forecast(tab) == ["The list will have 19 songs."]
  tab.click("Save")
  first_play = download_week(tab).lines().first_where(it => it.contains("New Release"))
  expect first_play == "Mon,03:35,Hits,New Release,no,Usual hour"
}

test "the form says that one title would cut a long list to one song" {
  tab = open_tab("/")
  tab.click("Edit Oldies")
  expect forecast(tab) == ["The list will have 220 songs."]
  tab.type(css("textarea"), "Jolene")
  expect forecast(tab) == ["The list will go from 220 songs to 1."]
}

test "the form counts the titles past a shrunken list's end, until another line resizes it" {
  tab = open_tab("/")
  set_titles(tab, "Hits", "A\nB\nC\nD\nE")
  set_songs(tab, "Hits", "2")
  tab.click("Edit Hits")
  expect forecast(tab) == [
    "The list will have 2 songs.",
    "3 titles are past the list's end, and won't play. The first is “C”.",
  ]
  tab.type(css("textarea"), "A\nB\nC\nD\nE\nF")
  expect forecast(tab) == ["The list will go from 2 songs to 6."]
}

// Saves the form, and compares what it foretold with the list that the page then plays.
fn expect_true_forecast(tab: BrowserTab, typed: Str, present: Int?) {
  told = forecast(tab)
  tab.click(css("dialog .primary"))
  list = tab.texts(css("[aria-label='Song to follow'] option")).filter_map(it => it.cut(' ').1)
  size = if present is some(songs) and songs != list.size {
    "The list will go from {songs.with_noun("song", "songs")} to {list.size}."
  } else {
    "The list will have {list.size.with_noun("song", "songs")}."
  }

  expect told.first() == size
  unplayed = typed.lines().filter(title => not title.is_blank() and not list.has(title))
  expect told.size == 1 + Int(not unplayed.is_empty())
  if unplayed.first() is some(title) {
    expect told[1].starts_with("{unplayed.size} title") and told[1].ends_with("“{title}”.")
  }
}

test "the form foretells the list, whatever its size and its titles before and after" {
  set_time_limit(120s)
  var mix = samples.three_way((1, 9), (0, 9), (0, 9))
  mix.relabel(0, "Hits", each("", "A\nB\nC").lines().map(title => "{title}"))
  songs = each(1, 2, 3, 5)
  mix.resize_list(0, songs)
  typed = each("", "A\nB", "B\n\nC\nD\n")
  tab = open_with(mix)
  type_titles(tab, "Hits", typed)
  expect_true_forecast(tab, typed, songs)
}

test "the form foretells the list of a new category too" {
  typed = each("", "A\nB")
  tab = open_tab("/")
  type_category(tab, "Local", titles: typed)
  expect_true_forecast(tab, typed, none)
}

test "the form foretells the list after another tab has retitled and shrunk it, or removed it" {
  (typed, is_removed) = (each("", "A\nB\nC"), each(false, true))
  var mix = samples.first_mix()
  tab = open_with(mix)
  type_titles(tab, "Hits", typed)
  mix.relabel(0, "Hits", ["X", "Y", "Z"])
  mix.resize_list(0, 2)
  if is_removed { mix.remove_category(0, 1) }
  store_mix(tab, mix)
  expect_true_forecast(tab, typed, if is_removed { none } else { 2 })
}

test "a title can't be listed twice, or in two categories" {
  tab = open_tab("/")
  type_titles(tab, "Hits", "Jolene\nRespect\njolene")
  expect tab.is_visible("“jolene” is already in this list.") and tab.is_disabled("Save")
  tab.type(css("textarea"), "Jolene\nRespect")
  tab.click("Save")
  type_titles(tab, "Oldies", "Respect")
  expect tab.is_visible("“Respect” is already in Hits.") and tab.is_disabled("Save")
}

test "a list can have 999 titles, and no more" {
  tab = open_tab("/")
  tab.click("Edit Oldies")
  tab.paste(css("textarea"), List.filled_by(999, number => "Song {number}").join("\n"))
  tab.click("Save")
  expect tab.value("Songs in Oldies") == "999"
  tab.click("Edit Oldies")
  tab.paste(css("textarea"), "\nOne more\n")
  expect tab.is_visible("A list holds up to 999 songs, and this has 1000.")
}

test "a name can't be blank or taken, and a form that's left is forgotten" {
  tab = open_tab("/")
  tab.click("Edit Hits")
  tab.type("Name", each(" ", " oldies "))
  tab.press("enter")
  expect tab.is_disabled("Save")
  tab.press("escape")
  tab.click("Edit Hits")
  expect tab.value("Name") == "Hits"
}

test "a new category is off the air until it's given a slot" {
  tab = open_tab("/")
  add_category(tab, "Local")
  expect shares(tab) == ["5", "3", "4", "0"] and tab.is_visible("This list is off the air")
  trade(tab, "More slots for Local", "Take a slot from Hits")
  expect shares(tab) == ["4", "3", "4", "1"] and turnovers(tab)[3] == "31 h"
}

test "there can be six categories" {
  tab = open_tab("/")
  for name in ["Local", "Soul", "Live"] { add_category(tab, name) }
  expect shares(tab).size == 6 and not tab.is_visible("Add a category")
}

test "removing categories keeps the hour full, and the last one stays" {
  tab = open_tab("/")
  remove_category(tab, "Hits", "Oldies")
  expect shares(tab) == ["3", "9"] and chosen_names(tab) == ["Oldies"]
  remove_category(tab, "Oldies", "New songs")
  expect shares(tab) == ["12"]
  tab.click("Edit New songs")
  expect tab.count(css(".removal")) == 0
}

test "a new category keeps the titles that it was given, and a name loses its outer spaces" {
  tab = open_tab("/")
  add_category(tab, " Local ", titles: "Jolene\nRespect")
  tab.click("More songs in Local")
  options = css("[aria-label='Song to follow'] option")
  expect tab.texts(options) == ["1. Jolene", "2. Respect", "3. Local #3"]

  tab.click("Edit Local")
  expect tab.value("Name") == "Local"
  tab.type("Name", " Soul ")
  tab.click("Save")
  tab.click("Edit Soul")
  expect tab.value("Name") == "Soul"
}

test "the heir that's chosen gets the slots, and comes into view" {
  tab = open_tab("/")
  remove_category(tab, "Oldies", "New songs")
  expect shares(tab) == ["5", "7"] and chosen_names(tab) == ["New songs"]
}

test "a title that another tab has just taken can't be saved" {
  (first, second) = (open_tab("/"), open_tab("/"))
  type_titles(first, "Hits", "Jolene")
  set_titles(second, "Oldies", "Jolene")
  expect first.is_visible("“Jolene” is already in Oldies.") and first.is_disabled("Save")
}

test "a title can't be listed again with different spaces, since the log would show it twice" {
  tab = open_tab("/")
  tab.click("Edit Hits")
  tab.paste(css("textarea"), "Hey Jude\nHey  Jude\nRespect")
  expect tab.is_visible("“Hey Jude” is already in this list.") and tab.is_disabled("Save")
}

test "a category's name is judged as it will show" {
  tab = open_tab("/")
  tab.click("Add a category")
  tab.paste("Name", each("New  songs", "New\u{a0}songs", "Old\u{ad}ies", "\u{200b}"))
  expect tab.is_disabled("Save")
}

test "a form warns before it replaces titles that another tab has saved since it opened" {
  (first, second) = (open_tab("/"), open_tab("/"))
  first.click("Edit Hits")
  first.type("Name", "Power")
  set_titles(second, "Hits", "Jolene\nRespect")
  expect alerts(first) == [
    "Another tab has changed this category's name or titles, or put a new one in its place. Saving replaces “Hits”, and removing takes “Hits” away.",
  ]
  first.click("Replace")
  expect category_names(second) == ["Power", "New songs", "Oldies"]
}

test "a form keeps its titles when another tab removes its category, and can add it again" {
  (first, second) = (open_tab("/"), open_tab("/"))
  type_titles(first, "Hits", "Jolene\nRespect")
  remove_category(second, "Hits", "Oldies")
  expect alerts(first) == ["Another tab has removed this category. Saving adds it again."]
  first.click("Save")
  expect shares(first) == ["3", "9", "0"] and first.value("Songs in Hits") == "2"
}

test "a form edits its category again once another tab has undone its removal" {
  set_time_limit(120s)
  (first, second) = (open_tab("/"), open_tab("/"))
  first.click("Edit Hits")
  first.type("Name", "Power")
  remove_category(second, "Hits", "Oldies")
  expect first.texts(css("dialog h2")) == ["Add a category"]
  expect alerts(first) == ["Another tab has removed this category. Saving adds it again."]

  second.click("Undo")
  expect first.texts(css("dialog h2")) == ["Edit category"]
  expect alerts(first) == []
  first.click("Save")
  expect category_names(first) == ["Power", "New songs", "Oldies"]
  expect shares(first) == ["5", "3", "4"] and first.value("Songs in Power") == "20"
}

test "a form leaves alone a category that another tab has added in place of its own" {
  set_time_limit(120s)
  (first, second) = (open_tab("/"), open_tab("/"))
  first.click("Edit Hits")
  remove_category(second, "Hits", "Oldies")
  add_category(second, "Jazz", titles: "So What\nTake Five\nNaima")
  expect alerts(first) == ["Another tab has removed this category. Saving adds it again."]
  expect first.texts(css("dialog button")) == ["Cancel", "Save"]

  first.click("Save")
  expect category_names(first) == ["New songs", "Oldies", "Jazz", "Hits"]
  expect shares(first) == ["3", "9", "0", "0"]
  first.click("Edit Jazz")
  expect first.value(css("textarea")) == "So What\nTake Five\nNaima"
}

test "a new category can't be saved once another tab has added the sixth" {
  (first, second) = (open_tab("/"), open_tab("/"))
  type_category(first, "Mine")
  for name in ["Local", "Soul", "Live"] { add_category(second, name) }
  expect first.is_disabled("Save") and first.is_visible("The mix has no room for another category.")
}

test "a removed category can't be added again if a newcomer has its title, or the last place" {
  set_time_limit(120s)
  (first, second) = (open_tab("/"), open_tab("/"))
  type_titles(first, "Hits", "Naima")
  remove_category(second, "Hits", "Oldies")
  add_category(second, "Jazz")
  set_titles(second, "Jazz", "Naima")
  expect first.is_visible("“Naima” is already in Jazz.") and first.is_disabled("Save")

  first.type(css("textarea"), "Jolene")
  for name in ["Local", "Soul", "Live"] { add_category(second, name) }
  expect first.is_disabled("Save")
    and alerts(first) == [
      "The mix has no room for another category.",
      "Another tab has removed this category. Saving adds it again.",
    ]
}
