import test_tabs { BrowserTab, css, open_tab }
import ../steps { set_songs, trade }

with test_tabs

fn row(tab: BrowserTab, number: Int) -> List<Text> {
  tab.texts(css(".hour-log tbody tr:nth-child({number}) td"))
}

test "the morning rush opens with the same hit every day" {
  tab = open_tab("/")
  expect row(tab, 1)[0] == "8:00 am" and row(tab, 1)[1..] == List.filled(7, "Paper Satellites")
  expect row(tab, 12)[0] == "8:55 am"
  expect tab.attribute(css(".hour-log tr:nth-child(12) .dot"), "aria-label") == "New songs"
  expect tab.count(css(".hour-log mark")) == 5 * 6
}

// At 1 am the hits are at turn 5 on Monday, 125 on Tuesday and 245 on Wednesday. In a list of 19,
// those are the 6th, 12th and 18th songs.
test "another hour shows where each day has got to in the list" {
  tab = open_tab("/")
  set_songs(tab, "Hits", "19")
  tab.type("Hour", "1 am")
  expect row(tab, 1)[..4] == ["1:00 am", "Crooked Alibi", "Quiet Roses", "Slow Halo"]
  expect tab.count(css(".hour-log mark")) == 0
}

test "a shorter hour has fewer rows, further apart" {
  tab = open_tab("/")
  tab.type("Hour", "11 pm")
  for _ in 0..2 { trade(tab, "Fewer songs an hour", "Take a slot from Oldies") }
  expect row(tab, 10)[0] == "11:54 pm" and tab.count(css(".hour-log tbody tr")) == 10
}

test "the download has every play of the week" {
  tab = open_tab("/")
  tab.click("Download the week")
  text = tab.downloads()[0].text()
  lines = text.trim().lines()
  expect lines.size == 1 + 168 * 12
  expect lines[3] == "Mon,00:10,Hits,Lonely Moon,no"
  expect lines[1 + 32 * 12] == "Tue,08:00,Hits,Paper Satellites,yes"
  expect lines.count(line => line.ends_with(",yes")) == 720
}

test "the marks and the download go by the look back that's chosen" {
  tab = open_tab("/")
  set_songs(tab, "Oldies", "192")
  tab.type("Flag the same hour as", "any earlier day")

  // The five hits repeat from Tuesday, and the four oldies from Wednesday.
  expect tab.count(css(".hour-log mark")) == 5 * 6 + 4 * 5
  tab.click("Download the week")
  text = tab.downloads()[0].text()
  expect text.lines().count(line => line.ends_with(",yes")) == 24 * (5 * 6 + 4 * 5)
}

test "a real title that's also a made-up one plays once in the hour, on the page and in the file" {
  tab = open_tab("/")
  tab.click("Edit Oldies")
  tab.type(css("textarea"), "Paper Satellites\nB\nC\nD")
  tab.click("Save")
  expect row(tab, 1)[..2] == ["8:00 am", "Paper Satellites (2)"]
  expect row(tab, 2)[..2] == ["8:05 am", "Paper Satellites"]
  expect tab.attribute(css(".day:nth-of-type(2) .hour:first-child .play:first-child"), "data-tip")
    == "Paper Satellites · Mon 12 am"

  tab.click("Download the week")
  text = tab.downloads()[0].text()
  expect text.lines()[97..99]
    == ["Mon,08:00,Hits,Paper Satellites (2),no", "Mon,08:05,Oldies,Paper Satellites,no"]
}
