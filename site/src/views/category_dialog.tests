import test_tabs { css, open_tab }
import ../rules/samples
import ../page_tests/steps {
  add_category, chosen_names, download_week, expect_true_forecast, forecast, open_with,
  remove_category, set_songs, set_titles, shares, trade, turnovers, type_category, type_titles,
}

with test_tabs

test "pasted titles become the list, and outlast a change of size or name" {
  tab = open_tab("/")
  set_titles(tab, "Hits", " Jolene\n\nRespect \nHelp!\n")
  options = css("[aria-label='Song to follow'] option")
  expect tab.texts(options) == ["1. Jolene", "2. Respect", "3. Help!"]

  tab.click("Fewer songs in Hits")
  tab.click("Edit Hits")
  tab.type("Name", "Power")
  tab.click("Save")
  expect tab.texts(options) == ["1. Jolene", "2. Respect"]
  for _ in 0..2 { tab.click("More songs in Power") }
  expect tab.texts(options)[2..] == ["3. Help!", "4. Power #4"]
}

fn numbered(from: Int, to: Int) -> Text {
  List.filled_by(to - from + 1, at => "Song {from + at}").join("\n")
}

test "the form says that a title which is swapped in at the end of a shrunken list won't play" {
  set_time_limit(120s)
  tab = open_tab("/")
  set_titles(tab, "Hits", numbered(1, 20))
  tab.click(css(".offer strong", text: "Use 19 songs"))
  type_titles(tab, "Hits", "{numbered(2, 20)}\nNew Release")
  expect tab.is_enabled("Save")
    and forecast(tab) == [
      "The list will have 19 songs.",
      "1 title is past the list's end, and won't play: “New Release”.",
    ]

  tab.type(css("textarea"), "{numbered(3, 20)}\nNew Release")
  expect forecast(tab) == ["The list will have 19 songs."]
  tab.click("Save")
  first_play = download_week(tab).lines().first_where(it => it.contains("New Release"))
  expect first_play == "Mon,03:35,Hits,New Release,no,Usual hour"
}

test "the form says that one title would cut a long list to one song" {
  tab = open_tab("/")
  tab.click("Edit Oldies")
  expect forecast(tab) == ["The list will have 220 songs."]
  tab.type(css("textarea"), "Jolene")
  expect forecast(tab) == ["The list will go from 220 songs to 1."]
}

test "the form counts the titles past a shrunken list's end, until another line resizes it" {
  tab = open_tab("/")
  set_titles(tab, "Hits", "A\nB\nC\nD\nE")
  set_songs(tab, "Hits", "2")
  tab.click("Edit Hits")
  expect forecast(tab) == [
    "The list will have 2 songs.",
    "3 titles are past the list's end, and won't play. The first is “C”.",
  ]
  tab.type(css("textarea"), "A\nB\nC\nD\nE\nF")
  expect forecast(tab) == ["The list will go from 2 songs to 6."]
}

test "the form foretells the list, whatever its size and its titles before and after" {
  set_time_limit(120s)
  var mix = samples.three_way((1, 9), (0, 9), (0, 9))
  mix.relabel(0, "Hits", each("", "A\nB\nC").lines().map(title => "{title}"))
  songs = each(1, 2, 3, 5)
  mix.resize_list(0, songs)
  typed = each("", "A\nB", "B\n\nC\nD\n")
  tab = open_with(mix)
  type_titles(tab, "Hits", typed)
  expect_true_forecast(tab, typed, songs)
}

test "the form foretells the list of a new category too" {
  typed = each("", "A\nB")
  tab = open_tab("/")
  type_category(tab, "Local", titles: typed)
  expect_true_forecast(tab, typed, none)
}

test "a title can't be listed twice, or in two categories" {
  tab = open_tab("/")
  type_titles(tab, "Hits", "Jolene\nRespect\njolene")
  expect tab.is_visible("“jolene” is already in this list.") and tab.is_disabled("Save")
  tab.type(css("textarea"), "Jolene\nRespect")
  tab.click("Save")
  type_titles(tab, "Oldies", "Respect")
  expect tab.is_visible("“Respect” is already in Hits.") and tab.is_disabled("Save")
}

test "a list can have 999 titles, and no more" {
  tab = open_tab("/")
  tab.click("Edit Oldies")
  tab.paste(css("textarea"), List.filled_by(999, number => "Song {number}").join("\n"))
  tab.click("Save")
  expect tab.value("Songs in Oldies") == "999"
  tab.click("Edit Oldies")
  tab.paste(css("textarea"), "\nOne more\n")
  expect tab.is_visible("A list holds up to 999 songs, and this has 1000.")
}

test "a name can't be blank or taken, and a form that's left is forgotten" {
  tab = open_tab("/")
  tab.click("Edit Hits")
  tab.type("Name", each(" ", " oldies "))
  tab.press("enter")
  expect tab.is_disabled("Save")
  tab.press("escape")
  tab.click("Edit Hits")
  expect tab.value("Name") == "Hits"
}

test "a new category is off the air until it's given a slot" {
  tab = open_tab("/")
  add_category(tab, "Local")
  expect shares(tab) == ["5", "3", "4", "0"] and tab.is_visible("This list is off the air")
  trade(tab, "More slots for Local", "Take a slot from Hits")
  expect shares(tab) == ["4", "3", "4", "1"] and turnovers(tab)[3] == "31 h"
}

test "there can be six categories" {
  tab = open_tab("/")
  for name in ["Local", "Soul", "Live"] { add_category(tab, name) }
  expect shares(tab).size == 6 and not tab.is_visible("Add a category")
}

test "removing categories keeps the hour full, and the last one stays" {
  tab = open_tab("/")
  remove_category(tab, "Hits", "Oldies")
  expect shares(tab) == ["3", "9"] and chosen_names(tab) == ["Oldies"]
  remove_category(tab, "Oldies", "New songs")
  expect shares(tab) == ["12"]
  tab.click("Edit New songs")
  expect tab.count(css(".removal")) == 0
}

test "a new category keeps the titles that it was given, and a name loses its outer spaces" {
  tab = open_tab("/")
  add_category(tab, " Local ", titles: "Jolene\nRespect")
  tab.click("More songs in Local")
  options = css("[aria-label='Song to follow'] option")
  expect tab.texts(options) == ["1. Jolene", "2. Respect", "3. Local #3"]

  tab.click("Edit Local")
  expect tab.value("Name") == "Local"
  tab.type("Name", " Soul ")
  tab.click("Save")
  tab.click("Edit Soul")
  expect tab.value("Name") == "Soul"
}

test "the heir that's chosen gets the slots, and comes into view" {
  tab = open_tab("/")
  remove_category(tab, "Oldies", "New songs")
  expect shares(tab) == ["5", "7"] and chosen_names(tab) == ["New songs"]
}

test "a title can't be listed again with different spaces, since the log would show it twice" {
  tab = open_tab("/")
  tab.click("Edit Hits")
  tab.paste(css("textarea"), "Hey Jude\nHey  Jude\nRespect")
  expect tab.is_visible("“Hey Jude” is already in this list.") and tab.is_disabled("Save")
}

test "a category's name is judged as it will show" {
  tab = open_tab("/")
  tab.click("Add a category")
  tab.paste("Name", each("New  songs", "New\u{a0}songs", "Old\u{ad}ies", "\u{200b}"))
  expect tab.is_disabled("Save")
}
