import test_tabs { css, open_tab }
import ../rules/examples { morning_drive }
import ../page_tests/steps { add_daypart, open_with, set_songs, shares, trade, turnovers }

with test_tabs

test "another slot for new songs comes out of the oldies, and changes both turnovers" {
  tab = open_tab("/")
  expect shares(tab) == ["5", "3", "4"]
  expect turnovers(tab) == ["4 h", "8 h 20 min", "2 d 7 h"]

  trade(tab, "More slots for New songs", "Take a slot from Oldies")
  expect shares(tab) == ["5", "4", "3"]
  expect turnovers(tab) == ["4 h", "6 h 15 min", "3 d 1 h"]
  expect tab.count(css(".wedge")) == 12 and tab.count(css(".wedge.color-teal")) == 4
}

test "the menu says what each trade would do before it's made" {
  tab = open_tab("/")
  tab.click("Fewer slots for Hits")
  expect tab.texts(css(".trade > *")) == [
    "Give a slot to New songs", "New songs: 8 h 20 min → 6 h 15 min", "Hits: 4 h → 5 h",
    "Give a slot to Oldies", "Oldies: 2 d 7 h → 44 h", "Hits: 4 h → 5 h",
    "Drop a slot from the hour", "Hits: 4 h → 5 h",
  ]
  tab.press("escape")
  expect shares(tab) == ["5", "3", "4"]
}

test "a longer or a shorter hour is still filled" {
  tab = open_tab("/")
  trade(tab, "More songs an hour", "Give a slot to Oldies")
  expect shares(tab) == ["5", "3", "5"] and tab.count(css(".wedge")) == 13
  expect tab.texts(css(".record .size")) == ["13"]
  trade(tab, "Fewer songs an hour", "Take a slot from Hits")
  expect shares(tab) == ["4", "3", "5"] and tab.count(css(".wedge")) == 12
}

test "a category that gives up every slot is off the air, and has no more to give" {
  tab = open_tab("/")
  for _ in 0..3 {
    trade(tab, "Fewer slots for New songs", "Give a slot to Hits")
  }

  expect turnovers(tab) == ["2 h 30 min", "off air", "2 d 7 h"]
  expect tab.is_disabled("Fewer slots for New songs")
}

test "a list's size can be stepped or typed" {
  tab = open_tab("/")
  tab.click("More songs in Hits")
  tab.click("Fewer songs in New songs")
  set_songs(tab, "Oldies", "1")
  expect turnovers(tab) == ["4 h 12 min", "8 h", "15 min"]
  expect tab.is_disabled("Fewer songs in Oldies")
}

test "a size that no list can have changes nothing" {
  tab = open_tab("/")
  set_songs(tab, "Hits", each("0", "1000", "-3", "2.5", "lots", ""))
  expect turnovers(tab)[0] == "4 h"
}

test "the record runs clockwise from the top, in the hour's order" {
  tab = open_tab("/")

  // The first circle is the vinyl, so this is the sixth slot, which starts at 25 past.
  sixth = css(".wedge.color-teal:nth-of-type(7)")
  expect tab.attribute(sixth, "transform")?.starts_with("rotate(60.7") == true
  expect tab.attribute(sixth, "stroke-dasharray") == "28.5 360"
}

test "a size that's out of range is told the limits, and put back" {
  tab = open_tab("/")
  set_songs(tab, "Hits", "1000")
  expect tab.is_visible("A list has from 1 to 999 songs.") and tab.value("Songs in Hits") == "20"
}

test "a new daypart's clock comes into view, and a trade changes only that one" {
  set_time_limit(120s)
  tab = open_tab("/")
  add_daypart(tab, "Morning drive", "Mon Tue Wed Thu Fri", "6 am", "10 am")
  expect shares(tab) == ["5", "3", "4"] and turnovers(tab) == ["4 h", "8 h 20 min", "2 d 7 h"]
  expect tab.value("Clock") == "a" and tab.texts(css(".clock-times")) == ["Mon–Fri, 6 am to 10 am"]
  expect tab.texts(css(".figure"))[..5] == ["720", "39%", "55%", "59%", "29%"]

  trade(tab, "Fewer slots for Hits", "Drop a slot from the hour")
  for _ in 0..3 { trade(tab, "Fewer songs an hour", "Take a slot from Oldies") }
  expect shares(tab) == ["4", "3", "1"] and tab.count(css(".wedge")) == 8
  expect tab.attribute(css(".record"), "aria-label")?.starts_with("Morning drive plays ") == true
  expect turnovers(tab) == ["4 h 6 min", "8 h 20 min", "2 d 12 h"]

  tab.type("Clock", "Usual hour")
  expect shares(tab) == ["5", "3", "4"] and tab.count(css(".wedge")) == 12
  expect turnovers(tab) == ["4 h 6 min", "8 h 20 min", "2 d 12 h"]
}

// Morning drive has 20 hours, so the hits would go from 820 plays to 840, and the oldies from 612
// to 592.
test "the menu says what a trade in a daypart would do to the week's averages" {
  tab = open_with(morning_drive())
  tab.type("Clock", "Morning drive")
  tab.click("More slots for Hits")
  expect tab.texts(css(".trade > *"))[3..6]
    == ["Take a slot from Oldies", "Hits: 4 h 6 min → 4 h", "Oldies: 2 d 12 h → 2 d 14 h"]
}
