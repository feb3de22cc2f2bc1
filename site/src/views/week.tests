import test_tabs { BrowserTab, css, open_tab }
import ../rules/examples { always_on, countdown, morning_drive, on, overnight, with_daypart }
import ../rules/samples
import ../page_tests/steps {
  add_category, add_daypart, look_back_to, open_with, remove_category, remove_daypart, set_songs,
  shares, style_of, trade, turnovers,
}

with test_tabs

fn headline(tab: BrowserTab) -> Text { tab.texts(css(".verdict h2"))[0] }

// The days, hours and slots count from 0.
fn bar(day: Int, hour: Int, slot: Int, classes: Str = "") -> Text {
  css(
    ".day:nth-of-type({day + 2}) .hour:nth-child({hour + 1}) .play{classes}:nth-child({slot + 1})"
  )
}

test "the first screen exposes hits that are stuck at the same hours" {
  tab = open_tab("/")
  expect tab.texts(css(".verdict > *")) == [
    "Every song lands at the same hour every day",
    "With 20 songs and 5 slots an hour, the list comes around every 4 h. That fits a day exactly, so each day is a copy of Monday.",
    "Soonest return: 4 h",
  ]
  expect tab.count(css(".play")) == 840 and tab.count(css(".play.repeat")) == 720
  expect tab.count(bar(0, 23, 4, ".repeat")) == 0 and tab.count(bar(1, 0, 0, ".repeat")) == 1
  expect tab.texts(css("[role=tab] .badge")) == ["720 same-hour repeats"]
}

test "one more hit sets them moving" {
  tab = open_tab("/")
  tab.click("More songs in Hits")
  expect tab.texts(css(".verdict > *")) == [
    "No song plays in the same hour as the day before",
    "With 21 songs and 5 slots an hour, the list comes around every 4 h 12 min.",
    "Soonest return: 4 h 10 min",
  ]
  expect tab.count(css(".play.repeat")) == 0 and tab.count(css("[role=tab] .badge")) == 0

  // The first song has turn 6 × 21 = 126, which is the second in Tuesday's second hour.
  expect tab.attribute(bar(1, 1, 1, ".followed"), "data-tip") == "Paper Satellites · Tue 1 am"
}

test "a list that repeats every other day shows on the longer look back" {
  tab = open_tab("/")
  set_songs(tab, "Oldies", "192")
  expect tab.count(css(".play.repeat")) == 0
  look_back_to(tab, "any earlier day")
  expect headline(tab) == "480 of 672 plays are in the same hour as any earlier day"
  expect tab.count(css(".play.repeat")) == 480
  expect tab.texts(css("[role=tab] .badge"))[1] == "480 same-hour repeats"
}

test "the verdict counts the stuck songs when only some are" {
  tab = open_tab("/")
  for _ in 0..2 { trade(tab, "More slots for Hits", "Add a slot to the hour") }
  set_songs(tab, "Hits", "169")
  expect headline(tab) == "24 songs land at the same hour every day"
}

// This list slips by a slot a day, so 8 of each of Monday's 14 songs an hour are there on Sunday.
test "the verdict doesn't say that every song is stuck when most are" {
  tab = open_tab("/")
  jazz = `{"name":"Jazz","color":"blue","songs":337,"slots":14}`
  tab.store(:local, "mix", `{"slots":14,"categories":[` + jazz + `]}`)
  expect headline(tab) == "192 songs land at the same hour every day"
}

test "a song is followed from its bar or from the picker" {
  tab = open_tab("/")
  tab.click(bar(2, 1, 0))
  expect tab.value("Song to follow") == "5" and tab.count(css(".play.followed")) == 42
  expect tab.texts(css(".story")) == [
    "Plays 42 times, in 6 of the day's 24 hours. It's on at 1 am, 5 am, 9 am, 1 pm, 5 pm and 9 pm every day.",
  ]

  tab.type("Song to follow", "20. Reckless Mirrors")
  expect tab.count(bar(0, 3, 4, ".followed")) == 1
}

test "when the followed song is cut from the list, the first is followed" {
  tab = open_tab("/")
  tab.type("Song to follow", "20. Reckless Mirrors")
  tab.click("Fewer songs in Hits")
  expect tab.value("Song to follow") == "0" and tab.count(css(".play.followed")) == 45
}

test "a category with no slots has an empty week" {
  tab = open_tab("/")
  for _ in 0..3 {
    trade(tab, "Fewer slots for New songs", "Give a slot to Hits")
  }

  expect headline(tab) == "This list is off the air" and tab.count(css(".play")) == 0
  expect tab.texts(css(".story")) == ["Doesn't play this week."]
}

test "a bar's shade is its song's place on the list of the chosen tab" {
  tab = open_tab("/")
  expect style_of(tab, bar(3, 5, 0)) == "--place:0.25"

  // Tuesday's 1 am begins with turn 75 of the new songs, so turn 80 has the sixth of 25.
  tab.click(css("[role=tab]", text: "New songs"))
  expect style_of(tab, bar(1, 2, 2)) == "--place:0.2"
}

test "the story tells a song that roams from one that keeps many hours" {
  tab = open_tab("/")
  set_songs(tab, "Hits", "25")
  expect tab.texts(css(".story")) == ["Plays 34 times, in 24 of the day's 24 hours."]
  set_songs(tab, "Hits", "10")
  expect tab.texts(css(".story"))
    == ["Plays 84 times, in 12 of the day's 24 hours. It's in 12 of them every day."]
}

fn soonest(tab: BrowserTab) -> Text { tab.texts(css(".soonest strong"))[0] }

test "the soonest return is the chosen category's, by the log's minutes" {
  tab = open_tab("/")
  add_daypart(tab, "Morning drive", "Mon Tue Wed Thu Fri", "6 am", "10 am")
  expect soonest(tab) == "4 h"
  tab.click(css("[role=tab]", text: "New songs"))
  expect soonest(tab) == "8 h 15 min"
}

test "the soonest return shows a tight spot that the average hides" {
  tab = open_with(countdown())
  expect turnovers(tab)[0] == "3 h 34 min" and soonest(tab) == "2 h"
  expect tab.count(css(".play.repeat")) == 790
  expect tab.texts(css(".offer > :is(strong, span)")) == [
    "Use 25 songs", "Repeats: 790 → 10", "Use 22 songs", "Repeats: 790 → 42", "Use 19 songs",
    "Repeats: 790 → 58",
  ]
}

test "the chart has each hour's real plays" {
  tab = open_with(overnight())
  expect tab.count(css(".play")) == 595 and tab.count(css(".play.repeat")) == 0
  expect tab.count(bar(0, 4, 0)) == 0 and tab.count(bar(0, 22, 0)) == 0
  expect tab.attribute(bar(0, 5, 0), "data-tip") == "Paper Satellites · Mon 5 am"
  expect style_of(tab, bar(0, 21, 4)) == "--place:0.2"
    and style_of(tab, bar(1, 5, 0)) == "--place:0.25"
  expect turnovers(tab)[0] == "5 h 39 min" and soonest(tab) == "4 h"
}

test "a category that plays only in a daypart is on the air until that goes" {
  set_time_limit(120s)
  tab = open_tab("/")
  add_category(tab, "Dance")
  add_daypart(tab, "Party", "Sat", "8 pm", "12 am")
  for _ in 0..4 {
    trade(tab, "More slots for Dance", "Take a slot from Oldies")
  }

  expect tab.count(css(".play")) == 16 and turnovers(tab)[3] == "13 d 14 h"
  expect soonest(tab) == "none this week" and headline(tab) != "This list is off the air"

  remove_category(tab, "Dance", "New songs")
  expect shares(tab) == ["5", "7", "0"]
  tab.type("Clock", "Usual hour")
  expect shares(tab) == ["5", "3", "4"]

  tab.click("Undo")
  remove_daypart(tab, "Party")
  tab.click(css("[role=tab]", text: "Dance"))
  expect turnovers(tab)[3] == "off air" and headline(tab) == "This list is off the air"
}

fn explanation(tab: BrowserTab) -> Text { tab.texts(css(".verdict p"))[0] }

test "a list whose slots vary is explained by its plays a week" {
  tab = open_with(morning_drive())
  expect headline(tab) == "286 of 820 plays are in the same hour as the day before"
  expect explanation(tab)
    == "With 20 songs and 820 plays a week, the list comes around every 4 h 6 min on average."
  tab.click(css("[role=tab]", text: "New songs"))
  expect explanation(tab)
    == "With 25 songs and 3 slots an hour, the list comes around every 8 h 20 min."
}

test "the days are said to copy Monday only if they all do" {
  tab = open_with(overnight())
  set_songs(tab, "Hits", "17")
  expect headline(tab) == "Every song lands at the same hour every day"
  expect tab.count(css(".play.repeat")) == 510
  expect explanation(tab)
    == "With 17 songs and 595 plays a week, the list comes around every 4 h 48 min on average. That fits a day exactly, so each day is a copy of Monday."

  // Sunday has 20 more hits than the other days, so the list still fits every day.
  other = open_with(with_daypart(samples.first_mix(), "Chart", on([6], 12, 16), [10, 2, 0]))
  expect explanation(other)
    == "With 20 songs and 860 plays a week, the list comes around every 3 h 54 min on average."
}

test "a list that's off the air is told which clocks could give it a slot" {
  tab = open_tab("/")
  add_category(tab, "Local")
  expect headline(tab) == "This list is off the air"
  expect explanation(tab) == "Give it a slot in the hour to see its week."
  add_daypart(tab, "Weekend", "Sat", "6 am", "10 am")
  expect explanation(tab) == "Give it a slot in any clock to see its week."
}

test "slots in a usual hour that never plays leave a list off the air, and the page says why" {
  tab = open_with(always_on())
  expect shares(tab) == ["5", "3", "4"] and turnovers(tab)[..2] == ["off air", "3 h 8 min"]
  expect headline(tab) == "This list is off the air" and tab.count(css(".offer")) == 0
  expect explanation(tab)
    == "The usual hour never plays, so give it a slot in a daypart to see its week."
  expect tab.texts(css(".clock-times, .clocks li:first-child small"))
    == List.filled(2, "Never plays, since dayparts cover the week")

  tab.click(css("[role=tab]", text: "New songs"))
  expect explanation(tab)
    == "With 25 songs and 8 slots an hour, the list comes around every 3 h 8 min."
}
