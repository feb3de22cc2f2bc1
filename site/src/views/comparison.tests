// The percentages here were worked out apart from this program, by playing the week from queues.
import test_tabs { BrowserTab, css, open_tab, role, wait }
import ../rules/examples { morning_drive }
import ../page_tests/steps {
  clocks, compared_names, expect_morning_drive, look_back_to, open_with, remove_daypart, save_as,
  shares,
}

with test_tabs

fn figures(tab: BrowserTab) -> List<Text> {
  all = tab.texts(css(".scores .figure"))
  List.filled_by(all.size / 5, row => all[row * 5..row * 5 + 5].join(" "))
}

test "each mix is scored, and the lowest in each column is marked" {
  tab = open_tab("/")
  expect compared_names(tab) == ["Current mix", "Top 40", "New music", "Classics"]
  expect figures(tab)
    == ["720 39% 55% 59% 29%", "0 41% 33% 75% 33%", "0 33% 0% 56% 8%", "0 3% 0% 26% 8%"]
  expect tab.texts(css(".lowest")).join(" ") == "0 0 0% 8% 0 3% 0% 26% 8%"
  expect tab.texts(css(".shares span")).join(" ") == "5 3 4 7 3 2 3 6 3 3 1 8"
  tab.click(css(".scores th button", text: "Commuter"))
  expect compared_names(tab) == ["Classics", "New music", "Current mix", "Top 40"]
}

test "a saved mix keeps its figures as the current one changes, and after a reload" {
  tab = open_tab("/")
  save_as(tab, " Before ")
  tab.click("More songs in Hits")
  tab.reload()
  expect compared_names(tab)[4] == "Before"
  expect figures(tab)[0] == "0 26% 25% 59% 21%" and figures(tab)[4] == "720 39% 55% 59% 29%"
}

test "saving needs a name, and warns before it replaces a mix" {
  tab = open_tab("/")
  save_as(tab, "  ")
  expect tab.is_disabled("Save")
  tab.type("Name", "top 40")
  expect tab.is_visible("This will replace the saved mix with that name.")
  tab.click("Replace")
  expect compared_names(tab).size == 4 and figures(tab)[1] == "720 39% 55% 59% 29%"
}

test "a saved mix's name can't be taken again with different spaces" {
  tab = open_tab("/")
  tab.click("Save mix")
  tab.type("Name", "Top  40")
  expect tab.is_visible("This will replace the saved mix with that name.")
}

test "opening a mix can be undone" {
  tab = open_tab("/")
  tab.click("Open Classics")
  expect shares(tab) == ["3", "1", "8"] and tab.is_disabled("Open Classics")
  tab.click("Undo")
  expect shares(tab) == ["5", "3", "4"]
}

test "a deleted mix can be brought back, even if its name has been taken since" {
  tab = open_tab("/")
  tab.click("Delete Classics")
  save_as(tab, "Classics")
  tab.click("Bring it back")
  expect compared_names(tab)[3..] == ["Classics", "Classics (restored)"]
  expect figures(tab)[3..] == ["720 39% 55% 59% 29%", "0 3% 0% 26% 8%"]
}

test "with nothing saved, the page says what to do" {
  tab = open_tab("/")
  for name in ["Top 40", "New music", "Classics"] { tab.press_in("Delete {name}", "enter") }
  tab.reload()
  expect compared_names(tab) == ["Current mix"] and tab.count(css(".lowest")) == 0
  expect tab.is_visible("Save a mix to have something to compare with.")
}

// Seven slots reach all 23 of Top 40's hits, which leaves 26 of an hour's 49 plays as repeats. Its
// 21 plays of new songs reach 15 of them, which leaves 6, and its oldies never repeat.
test "saved mixes are counted with the look back that's chosen" {
  tab = open_tab("/")
  look_back_to(tab, "any earlier day")
  expect figures(tab)[1] == "{(26 + 6) * 24} 41% 33% 75% 33%"
}

test "a saved mix's categories and list sizes can be read with the keyboard" {
  tab = open_tab("/")
  tab.press_in("Open Classics", "shift+tab")
  wait(1s)
  expect tab.texts(role(:tooltip)) == [
    "Hits: 3 an hour, from a list of 19. New songs: 1 an hour, from a list of 11. Oldies: 8 an hour, from a list of 450.",
  ]
}

test "a saved mix keeps its dayparts, and its row counts them" {
  set_time_limit(120s)
  tab = open_with(morning_drive())
  save_as(tab, "Mornings")
  remove_daypart(tab, "Morning drive")
  expect figures(tab)[0] == "720 39% 55% 59% 29%" and figures(tab)[4] == "286 27% 14% 58% 29%"
  expect tab.texts(css(".scores .mix small")) == ["Usual hour, and 1 daypart"]
  expect tab.texts(css(".scores tr:nth-child(5) .shares span")) == ["5", "3", "4"]
  expect tab.attribute(css(".scores tr:nth-child(5) .shares"), "data-tip")
      ?.starts_with("Hits: 5 in the usual hour, from a list of 20.")
    == true

  tab.click(each("Undo", "Open Mornings"))
  expect_morning_drive(tab)
  tab.reload()
  expect_morning_drive(tab)
}

test "a mix that was saved before there were dayparts has none, and the same figures" {
  tab = open_with(morning_drive())
  tab.store(
    :local,
    "saved mixes",
    `{"mixes":[{"name":"Old","mix":{"slots":12,"categories":[{"name":"Hits","color":"violet","slots":7,"songs":23,"titles":[]},{"name":"New songs","color":"teal","slots":3,"songs":17,"titles":[]},{"name":"Oldies","color":"gold","slots":2,"songs":110,"titles":[]}]}}]}`,
  )
  tab.click("Open Old")
  expect figures(tab) == List.filled(2, "0 41% 33% 75% 33%") and shares(tab) == ["7", "3", "2"]
  expect tab.count(css(".scores .mix small")) == 0 and clocks(tab) == ["Usual hour"]
}
