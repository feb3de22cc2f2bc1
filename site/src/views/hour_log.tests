import test_tabs { BrowserTab, css, open_tab }
import ../rules/examples { morning_drive }
import ../page_tests/steps {
  add_daypart, download_week, look_back_to, open_with, set_songs, set_titles, trade,
}

with test_tabs

fn row(tab: BrowserTab, number: Int) -> List<Text> {
  tab.texts(css(".hour-log tbody tr:nth-child({number}) td"))
}

test "the morning rush opens with the same hit every day" {
  tab = open_tab("/")
  expect row(tab, 1)[0] == "8:00 am" and row(tab, 1)[1..] == List.filled(7, "Paper Satellites")
  expect row(tab, 12)[0] == "8:55 am"
  expect tab.attribute(css(".hour-log tr:nth-child(12) .dot"), "aria-label") == "New songs"
  expect tab.count(css(".hour-log mark")) == 5 * 6
}

// At 1 am the hits are at turn 5 on Monday, 125 on Tuesday and 245 on Wednesday. In a list of 19,
// those are the 6th, 12th and 18th songs.
test "another hour shows where each day has got to in the list" {
  tab = open_tab("/")
  set_songs(tab, "Hits", "19")
  tab.type("Hour", "1 am")
  expect row(tab, 1)[..4] == ["1:00 am", "Crooked Alibi", "Quiet Roses", "Slow Halo"]
  expect tab.count(css(".hour-log mark")) == 0
}

test "a shorter hour has fewer rows, further apart" {
  tab = open_tab("/")
  tab.type("Hour", "11 pm")
  for _ in 0..2 { trade(tab, "Fewer songs an hour", "Take a slot from Oldies") }
  expect row(tab, 10)[0] == "11:54 pm" and tab.count(css(".hour-log tbody tr")) == 10
}

test "the download has every play of the week" {
  tab = open_tab("/")
  text = download_week(tab)
  lines = text.trim().lines()
  expect lines.size == 1 + 168 * 12
  expect lines[3] == "Mon,00:10,Hits,Lonely Moon,no,Usual hour"
  expect lines[1 + 32 * 12] == "Tue,08:00,Hits,Paper Satellites,yes,Usual hour"
  expect lines.count(line => line.ends_with(",yes,Usual hour")) == 720
}

test "the marks and the download go by the look back that's chosen" {
  tab = open_tab("/")
  set_songs(tab, "Oldies", "192")
  look_back_to(tab, "any earlier day")

  // The five hits repeat from Tuesday, and the four oldies from Wednesday.
  expect tab.count(css(".hour-log mark")) == 5 * 6 + 4 * 5
  text = download_week(tab)
  expect text.lines().count(line => line.ends_with(",yes,Usual hour")) == 24 * (5 * 6 + 4 * 5)
}

test "a real title that's also a made-up one plays once in the hour, on the page and in the file" {
  tab = open_tab("/")
  set_titles(tab, "Oldies", "Paper Satellites\nB\nC\nD")
  expect row(tab, 1)[..2] == ["8:00 am", "Paper Satellites (2)"]
  expect row(tab, 2)[..2] == ["8:05 am", "Paper Satellites"]
  expect tab.attribute(css(".day:nth-of-type(2) .hour:first-child .play:first-child"), "data-tip")
    == "Paper Satellites · Mon 12 am"

  text = download_week(tab)
  expect text.lines()[97..99] == [
    "Mon,08:00,Hits,Paper Satellites (2),no,Usual hour",
    "Mon,08:05,Oldies,Paper Satellites,no,Usual hour",
  ]
}

fn clock_names(tab: BrowserTab) -> List<Text> { tab.texts(css(".hour-log th small")) }

fn starts(tab: BrowserTab, day: Int) -> List<Text> {
  tab.texts(css(".hour-log td:nth-child({day + 1}) .start"))
}

test "each day has its clock's name, and its own times" {
  tab = open_with(morning_drive())
  tab.type("Hour", "6 am")
  expect clock_names(tab)
    == List<Text>.filled(5, "Morning drive") + List<Text>.filled(2, "Usual hour")
  expect starts(tab, 0) == [0, 7, 15, 22, 30, 37, 45, 52].map(it => "6:{it.zero_pad(2)} am")
  expect starts(tab, 5) == List.filled_by(12, slot => "6:{(slot * 5).zero_pad(2)} am")
  expect row(tab, 9)[..5] == List.filled(5, "")

  // Sunday's five hits are Saturday's, since the usual hours between them fit the list.
  expect tab.count(css(".hour-log td:nth-child(1) .color-violet")) == 4
  expect tab.count(css(".hour-log td:nth-child(6) .color-violet")) == 5
  expect tab.count(css(".hour-log td:nth-child(7) mark")) == 5

  tab.type("Hour", "10 am")
  expect clock_names(tab) == List.filled(7, "Usual hour") and row(tab, 12)[0] == "10:55 am"
}

test "the download's last column names each play's clock" {
  tab = open_tab("/")
  add_daypart(tab, "Morning drive", "Mon Tue Wed Thu Fri", "6 am", "10 am")
  text = download_week(tab)
  lines = text.trim().lines()
  expect lines.size == 1 + 2016 and lines[0].ends_with(",Same hour as the day before,Daypart")
  names = ["Mon,06:00", "Mon,09:55", "Mon,10:00", "Sat,06:00"].filter_map(
    start => (try lines.first_where(line => line.starts_with(start))).cut_last(',').1
  )
  expect names == ["Morning drive", "Morning drive", "Usual hour", "Usual hour"]
}
