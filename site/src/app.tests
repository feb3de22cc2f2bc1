// The page as a whole. page_tests has the other tests that cut across its views.
import test_tabs { css, open_tab }
import ./rules/examples { morning_drive }
import ./page_tests/steps { open_with, percents, shares }

with test_tabs

test "the example in README.md runs as shown" {
  tab = open_tab("/")
  expect tab.is_visible("Every song lands at the same hour every day")
  expect tab.texts(css("[role=tab] .badge")) == ["720 same-hour repeats"]
    and percents(tab)[0] == "39%"
  tab.click(css(".offer strong", text: "Use 21 songs"))
  expect tab.count(css("[role=tab] .badge, .play.repeat")) == 0 and percents(tab)[0] == "26%"
}

// A chart's bar has its title in the log, and a dot in the log has its name in the mixer.
test "every other tooltip can take the focus, or its words can be shown" {
  tab = open_tab("/")
  tab.press_in("Show titles", "space")
  expect tab.count(css("[data-tip]")) > 0
  expect tab.count(css("[data-tip]:not(button, [tabindex='0'], .play, .hour-log .dot)")) == 0
}

test "whatever is pressed, the shares fill the record" {
  set_time_limit(240s)
  tab = if each(false, true) { open_with(morning_drive()) } else { open_tab("/") }
  for _ in 0..10 {
    tab.run_random_steps(12)
    expect shares(tab).sum(share => share.to_int() else panic("not a number"))
      == tab.count(css(".wedge"))
  }
}
