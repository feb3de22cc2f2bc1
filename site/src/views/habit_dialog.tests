import test_tabs { css, open_tab }
import ../page_tests/steps { change_days, choose_listener, percents, set_spell, toggle_days }

with test_tabs

test "a commute across midnight is scored everywhere, and kept until it's reset" {
  tab = open_tab("/")
  set_spell(tab, "23:30", "00:30", toggled: "Fri")
  expect percents(tab) == ["31%", "55%", "59%", "29%"]
  expect tab.texts(css(".figure"))[..3] == ["720", "31%", "55%"]

  tab.reload()
  expect tab.texts(css(".habit"))
    == ["Listens Mon–Thu, 11:30 pm to 12:30 am. Hears 48 songs, including 15 repeats."]
  expect tab.texts(css(".diary-day small")) == ["Mon", "Tue", "Wed", "Thu", "Fri"]
  expect tab.count(css(".diary-day:first-child .disc")) == 6
  tab.click("Change times")
  expect tab.value("First from") == "23:30" and tab.value("First until") == "00:30"
  tab.click("Reset")
  tab.click("Save")
  expect percents(tab)[0] == "39%"
}

test "times that make no sense can't be saved" {
  tab = open_tab("/")
  choose_listener(tab, "Weekender")
  tab.click("Change times")
  tab.type("Then from", "15:00")
  expect tab.is_visible("Give both a start and an end.") and tab.is_disabled("Save")
  tab.type("Then until", "15:00")
  expect tab.is_visible("A start and its end can't be the same.") and tab.is_disabled("Save")
  toggle_days(tab, "Sat Sun")
  expect tab.is_visible("Choose at least one day.")
  tab.click("Cancel")
  expect percents(tab)[3] == "29%"
}

test "a song in two spells that overlap is heard once" {
  tab = open_tab("/")
  choose_listener(tab, "Weekender")
  tab.click("Change times")
  tab.type("Then from", "12:00")
  tab.type("Then until", "14:00")
  tab.click("Save")
  expect tab.count(css(".discs .disc")) == 2 * 4 * 12
}

test "changing one listener's times keeps another's" {
  tab = open_tab("/")
  for (listener, day) in [("Weekender", "Sun"), ("Commuter", "Fri")] {
    choose_listener(tab, listener)
    change_days(tab, day)
  }

  choose_listener(tab, "Weekender")
  expect tab.texts(css(".diary-day small")) == ["Sat"]
}
