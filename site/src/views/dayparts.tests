import test_tabs { BrowserTab, css, open_tab }
import ../rules/examples { morning_drive, on, with_daypart }
import ../page_tests/steps { open_with }

with test_tabs

fn rows(tab: BrowserTab) -> List<Text> {
  marks = tab.texts(css(".cells .mark"))
  List.filled_by(marks.size / 24, day => marks[day * 24..(day + 1) * 24].join(""))
}

test "with no dayparts, the map has the usual hour all week" {
  expect rows(open_tab("/")) == List.filled(7, "·".repeat(24))
}

test "the map gives each hour its clock's letter, and says the same in words" {
  tab = open_with(with_daypart(morning_drive(), "Late show", on([4, 6], 23, 2), [1, 1, 9]))
  expect rows(tab) == [
    "BB····AAAA··············",
    "······AAAA··············",
    "······AAAA··············",
    "······AAAA··············",
    "······AAAA·············B",
    "BB······················",
    "·······················B",
  ]
  expect tab.texts(css(".clocks :is(.mark, strong)"))
    == ["·", "Usual hour", "A", "Morning drive", "B", "Late show"]
  expect tab.attribute(css(".cells:nth-of-type(2)"), "aria-label")
    == "Mon: Late show from 12 am, Usual hour from 2 am, Morning drive from 6 am, Usual hour from 10 am"
}
