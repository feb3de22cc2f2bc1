// Undo and Redo.
import test_tabs { css, open_tab }
import ./steps { add_category, chosen_names, shares, trade, turnovers }

with test_tabs

test "changes are undone and redone one at a time, by the buttons or the keys" {
  tab = open_tab("/")
  expect tab.is_disabled("Undo") and tab.is_disabled("Redo")
  trade(tab, "More slots for New songs", "Take a slot from Oldies")
  tab.click("More songs in Hits")
  tab.hide()
  tab.show()
  tab.click("Undo")
  expect tab.value("Songs in Hits") == "20" and shares(tab) == ["5", "4", "3"]
  tab.press("ctrl+z")
  expect shares(tab) == ["5", "3", "4"] and tab.is_disabled("Undo")
  tab.press("ctrl+shift+z")
  tab.click("Redo")
  expect tab.value("Songs in Hits") == "21" and shares(tab) == ["5", "4", "3"]
}

test "undoing the category in view shows the first one instead" {
  tab = open_tab("/")
  add_category(tab, "Local")
  tab.click("Undo")
  expect chosen_names(tab) == ["Hits"] and tab.count(css(".play")) == 840
}

test "two tabs work on one mix, and neither can undo the other's change" {
  (first, second) = (open_tab("/"), open_tab("/"))
  first.click("More songs in Hits")
  trade(second, "More slots for New songs", "Take a slot from Oldies")
  expect turnovers(first) == ["4 h 12 min", "6 h 15 min", "3 d 1 h"] and first.is_disabled("Undo")
}
