// The page as a whole. page_tests has the other tests that cut across its views.
import test_tabs { css, open_tab }
import ./rules/examples { morning_drive }
import ./page_tests/steps { open_with, shares }

with test_tabs

// A chart's bar has its title in the log, and a dot in the log has its name in the mixer.
test "every other tooltip can take the focus, or its words can be shown" {
  tab = open_tab("/")
  tab.press_in("Show titles", "space")
  expect tab.count(css("[data-tip]")) > 0
  expect tab.count(css("[data-tip]:not(button, [tabindex='0'], .play, .hour-log .dot)")) == 0
}

test "whatever is pressed, the shares fill the record" {
  set_time_limit(240s)
  tab = if each(false, true) { open_with(morning_drive()) } else { open_tab("/") }
  for _ in 0..10 {
    tab.run_random_steps(12)
    expect shares(tab).sum(share => share.to_int() else panic("not a number"))
      == tab.count(css(".wedge"))
  }
}
