import test_tabs { BrowserTab, open_tab }
import ../rules/examples { morning_drive }
import ../page_tests/steps { clocks, expect_morning_drive, open_with, shares, trade }

with test_tabs

fn link_from(sender: BrowserTab) -> Text {
  sender.click("Copy link")
  copied = sender.copied() else panic("nothing was copied")
  "/#{copied.cut('#').1 else panic("the link has no mix")}"
}

fn link_to_a_changed_mix() -> Text {
  sender = open_tab("/", browser: "sender")
  trade(sender, "More slots for New songs", "Take a slot from Oldies")
  link_from(sender)
}

test "a link opens the mix in another browser, and asks only once" {
  tab = open_tab(link_to_a_changed_mix())
  expect tab.is_visible("Open the shared mix?")
  tab.click("Open it")
  tab.reload()
  expect shares(tab) == ["5", "4", "3"] and not tab.is_visible("Open the shared mix?")
}

test "a link that's turned down changes nothing" {
  tab = open_tab(link_to_a_changed_mix())
  tab.click("Cancel")
  expect shares(tab) == ["5", "3", "4"]
}

test "a link that's cut short says so" {
  tab = open_tab(link_to_a_changed_mix().first_bytes(62))
  expect tab.is_visible("The mix in this link can't be read. It may have been cut short.")
  expect shares(tab) == ["5", "3", "4"]
}

test "a link brings the dayparts to a fresh browser" {
  tab = open_tab(link_from(open_with(morning_drive())), browser: "fresh")
  expect clocks(tab) == ["Usual hour"]
  tab.click("Open it")
  expect_morning_drive(tab)
}
