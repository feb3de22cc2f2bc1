import test_tabs { css, open_tab }
import ../rules/examples { always_on, morning_drive, on }
import ../rules/samples
import ../steps {
  add_daypart, alerts, clocks, open_with, remove_daypart, shares, toggle_days, trade, type_daypart,
}

with test_tabs

test "a daypart is listed under its tidied name, with its days and times" {
  tab = open_tab("/")
  add_daypart(tab, " Morning  drive ", "Mon Tue Wed Thu Fri", "6 am", "10 am")
  add_daypart(tab, "Party", "Sat Fri", "8 pm", "2 am")
  expect clocks(tab) == ["Usual hour", "Morning drive", "Party"]
  expect tab.texts(css(".clocks small"))[1..]
    == ["Mon–Fri, 6 am to 10 am", "Fri and Sat, 8 pm to 2 am the next day"]
  tab.click("Edit the daypart Morning drive")
  expect tab.value("Name") == "Morning drive" and tab.value("End") == "10"
}

test "an overlap is refused, naming the earliest shared hour and its daypart" {
  (days, start, end, hour) =
    each(("Fri Sat", "9 am", "12 pm", "Friday 9 am"), ("Sun", "11 pm", "7 am", "Monday 6 am"))
  tab = open_with(morning_drive())
  type_daypart(tab, "Late", days, start, end)
  expect alerts(tab) == ["{hour} is already in Morning drive."] and tab.is_disabled("Save")
}

test "a daypart can begin as another ends, if it has a name of its own" {
  tab = open_with(morning_drive())
  type_daypart(tab, "morning  DRIVE", "Mon Tue Wed Thu Fri", "10 am", "3 pm")
  expect alerts(tab) == ["Another daypart has that name."] and tab.is_disabled("Save")
  tab.type("Name", "usual hour")
  expect alerts(tab) == ["“Usual hour” is the name for the hours that no daypart covers."]
  expect tab.is_disabled("Save")
  tab.type("Name", " ")
  expect tab.is_disabled("Save")
  tab.type("Name", "Midday")
  tab.click("Save")
  expect clocks(tab) == ["Usual hour", "Morning drive", "Midday"] and shares(tab) == ["5", "3", "4"]
}

test "a daypart needs a day, and once one has every hour, no other can be added" {
  tab = open_with(always_on())
  type_daypart(tab, "Extra", "", "3 am", "4 am")
  expect alerts(tab) == ["Choose at least one day."] and tab.is_disabled("Save")
  toggle_days(tab, "Sun")
  expect alerts(tab) == ["Sunday 3 am is already in Always."] and tab.is_disabled("Save")
}

test "a daypart that's edited keeps its shares, and its removal can be undone" {
  tab = open_with(morning_drive())
  tab.click("Edit the daypart Morning drive")
  tab.type("End", "9 am")
  tab.click("Save")
  expect tab.is_visible("Mon–Fri, 6 am to 9 am") and shares(tab) == ["4", "3", "1"]

  remove_daypart(tab, "Morning drive")
  expect clocks(tab) == ["Usual hour"] and shares(tab) == ["5", "3", "4"]
  tab.click("Undo")
  expect tab.is_visible("Mon–Fri, 6 am to 9 am") and shares(tab) == ["4", "3", "1"]
}

test "there can be six dayparts" {
  var mix = samples.three_way((1, 20), (1, 25), (1, 220))
  for day in 0..5 { _ = mix.add_daypart("Day {day}", on([day], 0, 0)) }
  tab = open_with(mix)
  add_daypart(tab, "Saturday", "Sat", "12 am", "12 am")
  expect clocks(tab).size == 7 and not tab.is_visible("Add a daypart")
}

test "the form warns before it replaces what another tab has saved since it opened" {
  first = open_with(morning_drive())
  second = open_tab("/")
  for tab in [first, second] { tab.click("Edit the daypart Morning drive") }
  first.type("End", "9 am")
  second.type("Name", "Breakfast")
  second.click("Save")
  expect alerts(first) == [
    "Another tab has changed this daypart's name or times, or put a new one in its place. Saving replaces “Breakfast”, and removing takes “Breakfast” away.",
  ]
  first.click("Replace")
  expect clocks(second)[1] == "Morning drive" and second.is_visible("Mon–Fri, 6 am to 9 am")
  expect shares(second) == ["4", "3", "1"]
}

test "the form can add its daypart again when another tab removes it" {
  first = open_with(morning_drive())
  second = open_tab("/")
  first.click("Edit the daypart Morning drive")
  remove_daypart(second, "Morning drive")
  expect alerts(first)
    == ["Another tab has removed this daypart. Saving adds it again, as a copy of the usual hour."]
  first.click("Save")
  expect clocks(second)[1] == "Morning drive" and shares(first) == ["5", "3", "4"]
}

test "the form leaves alone a daypart that another tab has added in place of its own" {
  set_time_limit(120s)
  (first, second) = (open_tab("/"), open_tab("/"))
  add_daypart(first, "Morning", "Mon Tue Wed Thu Fri", "6 am", "10 am")
  first.click("Edit the daypart Morning")
  first.type("End", "11 am")
  remove_daypart(second, "Morning")
  add_daypart(second, "Night", "Mon Tue Wed Thu Fri", "10 pm", "2 am")
  trade(second, "Fewer slots for Hits", "Give a slot to Oldies")
  expect alerts(first)
    == ["Another tab has removed this daypart. Saving adds it again, as a copy of the usual hour."]
  expect first.texts(css("dialog button")) == ["Cancel", "Save"]

  first.click("Save")
  expect clocks(first) == ["Usual hour", "Night", "Morning"] and shares(first) == ["5", "3", "4"]
  expect first.texts(css(".clocks small"))[1..]
    == ["Mon–Fri, 10 pm to 2 am the next day", "Mon–Fri, 6 am to 11 am"]
  first.type("Clock", "Night")
  expect shares(first) == ["4", "3", "5"]
}

test "a removed daypart can't be added again if a newcomer has its hours, but Undo brings it back" {
  set_time_limit(120s)
  first = open_with(morning_drive())
  second = open_tab("/")
  first.click("Edit the daypart Morning drive")
  remove_daypart(second, "Morning drive")
  add_daypart(second, "Brunch", "Tue", "9 am", "12 pm")
  expect alerts(first)[0] == "Tuesday 9 am is already in Brunch." and first.is_disabled("Save")

  for _ in 0..2 { second.click("Undo") }
  expect alerts(first) == []
  first.click("Save")
  expect clocks(first) == ["Usual hour", "Morning drive"] and shares(first) == ["4", "3", "1"]
}

test "a sixth daypart can't be saved while another tab's has its place, and keeps its long name" {
  set_time_limit(120s)
  first = open_tab("/")
  for day in "Mon Tue Wed Thu Fri".words() { add_daypart(first, day, day, "6 am", "10 am") }
  name = "Sunday morning with the breakfast team"
  type_daypart(first, name, "Sun", "6 am", "10 am")
  second = open_tab("/")
  add_daypart(second, "Sat", "Sat", "6 am", "10 am")
  expect alerts(first) == ["The mix has no room for another daypart."] and first.is_disabled("Save")

  second.click("Undo")
  expect alerts(first) == []
  first.click("Save")
  expect first.texts(css(".clocks li:last-child :is(.mark, strong)")) == ["F", name]

  // Only a category's name has a limit.
  first.click("Edit Hits")
  first.type("Name", name)
  expect first.value("Name") == name[..30]
}
