import test_tabs { css, open_tab }
import ../rules/examples { always_on, morning_drive, on }
import ../rules/samples
import ../page_tests/steps {
  add_daypart, alerts, clocks, open_with, remove_daypart, shares, toggle_days, type_daypart,
}

with test_tabs

test "a daypart is listed under its tidied name, with its days and times" {
  tab = open_tab("/")
  add_daypart(tab, " Morning  drive ", "Mon Tue Wed Thu Fri", "6 am", "10 am")
  add_daypart(tab, "Party", "Sat Fri", "8 pm", "2 am")
  expect clocks(tab) == ["Usual hour", "Morning drive", "Party"]
  expect tab.texts(css(".clocks small"))[1..]
    == ["Mon–Fri, 6 am to 10 am", "Fri and Sat, 8 pm to 2 am the next day"]
  tab.click("Edit the daypart Morning drive")
  expect tab.value("Name") == "Morning drive" and tab.value("End") == "10"
}

test "an overlap is refused, naming the earliest shared hour and its daypart" {
  (days, start, end, hour) =
    each(("Fri Sat", "9 am", "12 pm", "Friday 9 am"), ("Sun", "11 pm", "7 am", "Monday 6 am"))
  tab = open_with(morning_drive())
  type_daypart(tab, "Late", days, start, end)
  expect alerts(tab) == ["{hour} is already in Morning drive."] and tab.is_disabled("Save")
}

test "a daypart can begin as another ends, if it has a name of its own" {
  tab = open_with(morning_drive())
  type_daypart(tab, "morning  DRIVE", "Mon Tue Wed Thu Fri", "10 am", "3 pm")
  expect alerts(tab) == ["Another daypart has that name."] and tab.is_disabled("Save")
  tab.type("Name", "usual hour")
  expect alerts(tab) == ["“Usual hour” is the name for the hours that no daypart covers."]
  expect tab.is_disabled("Save")
  tab.type("Name", " ")
  expect tab.is_disabled("Save")
  tab.type("Name", "Midday")
  tab.click("Save")
  expect clocks(tab) == ["Usual hour", "Morning drive", "Midday"] and shares(tab) == ["5", "3", "4"]
}

test "a daypart needs a day, and once one has every hour, no other can be added" {
  tab = open_with(always_on())
  type_daypart(tab, "Extra", "", "3 am", "4 am")
  expect alerts(tab) == ["Choose at least one day."] and tab.is_disabled("Save")
  toggle_days(tab, "Sun")
  expect alerts(tab) == ["Sunday 3 am is already in Always."] and tab.is_disabled("Save")
}

test "a daypart that's edited keeps its shares, and its removal can be undone" {
  tab = open_with(morning_drive())
  tab.click("Edit the daypart Morning drive")
  tab.type("End", "9 am")
  tab.click("Save")
  expect tab.is_visible("Mon–Fri, 6 am to 9 am") and shares(tab) == ["4", "3", "1"]

  remove_daypart(tab, "Morning drive")
  expect clocks(tab) == ["Usual hour"] and shares(tab) == ["5", "3", "4"]
  tab.click("Undo")
  expect tab.is_visible("Mon–Fri, 6 am to 9 am") and shares(tab) == ["4", "3", "1"]
}

test "there can be six dayparts" {
  var mix = samples.three_way((1, 20), (1, 25), (1, 220))
  for day in 0..5 { _ = mix.add_daypart("Day {day}", on([day], 0, 0)) }
  tab = open_with(mix)
  add_daypart(tab, "Saturday", "Sat", "12 am", "12 am")
  expect clocks(tab).size == 7 and not tab.is_visible("Add a daypart")
}
