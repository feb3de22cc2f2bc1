import test_tabs { BrowserTab, css, open_tab }
import ../rules/examples { always_on, countdown, on, with_daypart }
import ../rules/samples { three_way }
import ../page_tests/steps {
  add_category, change_days, choose_listener, list_sizes, look_back_to, open_with, percents,
  remove_category, set_songs, set_spell, shares, trade,
}

with test_tabs

const button = css(".advice button")

fn offer(tab: BrowserTab) -> List<Text> { tab.texts(css(".advice button > *")) }

fn expect_no_size(tab: BrowserTab, why: Str) {
  expect tab.count(button) == 0 and tab.texts(css(".advice p")) == [why]
}

const for_commuter: List<Text> = [
  "Use 25 songs in Hits",
  "Their repeats: 35 → 17 (39% → 19%)",
  "Back every 5 h",
]

test "each listener is offered a size of their own, and the chart's offers don't follow them" {
  tab = open_tab("/")
  expect offer(tab) == for_commuter
  expect tab.texts(css(".offer strong")) == ["Use 19 songs", "Use 21 songs", "Use 18 songs"]
  choose_listener(tab, "School run")
  expect offer(tab)[..2] == ["Use 23 songs in Hits", "Their repeats: 22 → 9 (55% → 23%)"]
  choose_listener(tab, "Office")
  expect offer(tab)[..2] == ["Use 25 songs in Hits", "Their repeats: 247 → 242 (59% → 58%)"]
  choose_listener(tab, "Weekender")
  expect offer(tab)[..2] == ["Use 22 songs in Hits", "Their repeats: 21 → 14 (29% → 19%)"]
  expect tab.texts(css(".offer strong")) == ["Use 19 songs", "Use 21 songs", "Use 18 songs"]
}

test "taking the size changes only that list, leaves what it promised, and is undone in one step" {
  tab = open_tab("/")
  tab.click(button)
  expect list_sizes(tab) == ["25", "25", "220"]
  expect shares(tab) == ["5", "3", "4"] and percents(tab)[0] == "19%"
  expect tab.has_text(css(".habit"), "Hears 90 songs, including 17 repeats.")

  tab.click("Undo")
  expect tab.value("Songs in Hits") == "20" and offer(tab) == for_commuter
  expect tab.is_disabled("Undo")
}

test "a click that enters another list's size shows the new offer, and doesn't take it" {
  tab = open_tab("/")
  tab.type("Songs in New songs", "36")
  tab.click(button)
  expect list_sizes(tab) == ["20", "36", "220"] and percents(tab)[0] == "53%"
  expect offer(tab)[..2] == ["Use 33 songs in New songs", "Their repeats: 48 → 28 (53% → 31%)"]
  tab.click(button)
  expect list_sizes(tab) == ["20", "33", "220"] and percents(tab)[0] == "31%"
}

test "a tap that enters the list's own size shows the new offer, and doesn't take it" {
  tab = open_tab("/")
  tab.type("Songs in Hits", "40")
  tab.tap(button)
  expect list_sizes(tab) == ["40", "25", "220"]
  expect offer(tab)[..2] == ["Use 43 songs in Hits", "Their repeats: 35 → 9 (39% → 10%)"]
}

test "one click takes the offer if what's typed leaves it as it was" {
  tab = open_tab("/")
  tab.type("Songs in Hits", each("20", "020"))
  tab.click(button)
  expect list_sizes(tab) == ["25", "25", "220"] and percents(tab)[0] == "19%"
}

test "a tie goes to the smaller change, and then to the smaller size" {
  tab = open_tab("/")
  set_songs(tab, "Hits", "17")
  choose_listener(tab, "School run")
  expect offer(tab)[..2] == ["Use 19 songs in Hits", "Their repeats: 19 → 10 (48% → 25%)"]
  set_songs(tab, "Hits", "40")
  choose_listener(tab, "Weekender")
  expect offer(tab)[..2] == ["Use 35 songs in Hits", "Their repeats: 21 → 6 (29% → 8%)"]
}

test "the size is for the chosen category" {
  tab = open_tab("/")
  set_songs(tab, "New songs", "36")
  tab.click(css(".strip.color-teal .name"))
  expect offer(tab)
    == ["Use 33 songs in New songs", "Their repeats: 48 → 28 (53% → 31%)", "Back every 11 h"]
  tab.click(button)
  expect tab.value("Songs in New songs") == "33" and tab.value("Songs in Hits") == "20"
  expect percents(tab)[0] == "31%"
}

test "the size is judged over the week with its dayparts" {
  tab = open_with(countdown())
  choose_listener(tab, "School run")
  expect offer(tab)
    == ["Use 23 songs in Hits", "Their repeats: 16 → 0 (40% → 0%)", "Back every 4 h 7 min"]
}

test "the size follows the listener's own times" {
  tab = open_tab("/")
  set_spell(tab, "08:00", "09:00")
  expect offer(tab)[..2] == ["Use 25 songs in Hits", "Their repeats: 20 → 0 (33% → 0%)"]

  change_days(tab, "Tue Wed Thu Fri")
  expect_no_size(tab, "They hear no repeats, so there's no size to suggest.")
}

test "the page says why, when no size helps or the list never plays" {
  tab = open_tab("/")
  tab.click(css(".strip.color-gold .name"))
  expect_no_size(tab, "No size from 215 to 225 songs in Oldies leaves them fewer than 35 repeats.")
  set_songs(tab, "Oldies", "997")
  expect_no_size(tab, "No size from 992 to 999 songs in Oldies leaves them fewer than 35 repeats.")

  add_category(tab, "Local")
  expect_no_size(tab, "The Local list is off the air, so its size changes nothing for them.")
}

test "a list that has slots only in a clock that never plays is off the air" {
  tab = open_with(always_on())
  expect_no_size(tab, "The Hits list is off the air, so its size changes nothing for them.")
}

// 21 hits have no repeats from the day before, but 336 from any earlier day, where 26 have 240.
test "a size that helps the listener is withheld unless it lowers the same-hour count in view" {
  tab = open_with(three_way((5, 21), (3, 25), (4, 220)))
  expect_no_size(
    tab,
    "A nearby size for Hits would help them, but isn't suggested, since it wouldn't reduce same-hour repeats.",
  )
  look_back_to(tab, "any earlier day")
  expect offer(tab)[..2] == ["Use 26 songs in Hits", "Their repeats: 23 → 16 (26% → 18%)"]
}

test "a size that only moves the same-hour repeats to other days is withheld too" {
  tab = open_with(three_way((5, 29), (3, 25), (4, 220)))
  expect_no_size(
    tab,
    "A nearby size for Hits would help them, but isn't suggested, since it would put more plays in the same hour as any earlier day.",
  )
}

test "a size that would leave more songs stuck is withheld too" {
  tab = open_tab("/")
  for _ in 0..2 { trade(tab, "More slots for Hits", "Take a slot from Oldies") }
  set_songs(tab, "Hits", "4")
  expect shares(tab) == ["7", "3", "2"]
  expect_no_size(
    tab,
    "A nearby size for Hits would help them, but isn't suggested, since it would leave more songs at the same hour every day.",
  )
}

test "both kinds of size follow a daypart and a listener from Sunday night into Monday" {
  tab = open_with(with_daypart(samples.first_mix(), "Late", on([6], 23, 2), [1, 1, 9]))
  set_spell(tab, "23:00", "05:00", toggled: "Mon Tue Wed Thu Fri Sun")
  expect tab.texts(css(".habit"))
    == ["Listens Sun, 11:00 pm to 5:00 am. Hears 69 songs, including 10 repeats."]
  expect offer(tab)
    == ["Use 18 songs in Hits", "Their repeats: 10 → 9 (14% → 13%)", "Back every 3 h 39 min"]
  expect tab.texts(css(".offer strong")) == ["Use 21 songs", "Use 18 songs", "Use 22 songs"]
  expect tab.texts(css(".offer span")) == List.filled(3, "Repeats: 707 → 0")
}

test "the size keeps up with another tab's mix and times" {
  (first, second) = (open_tab("/"), open_tab("/"))
  choose_listener(first, "Weekender")
  set_songs(second, "Hits", "40")
  expect offer(first)[..2] == ["Use 35 songs in Hits", "Their repeats: 21 → 6 (29% → 8%)"]

  // Saturday's three hours have 15 hits and 9 new songs, none of them twice.
  choose_listener(second, "Weekender")
  change_days(second, "Sun")
  expect_no_size(first, "They hear no repeats, so there's no size to suggest.")
}

test "the size goes to the first list if another tab removes the chosen one" {
  (first, second) = (open_tab("/"), open_tab("/"))
  add_category(first, "Local")
  remove_category(second, "Local", "Oldies")
  expect offer(first) == for_commuter
}

test "the size can be taken by keyboard, and the focus stays in its place" {
  tab = open_tab("/")
  tab.press_in("Change times", "tab")
  expect tab.is_focused(button)
  tab.press(each("enter", "space"))
  expect tab.value("Songs in Hits") == "25" and tab.is_focused(css(".advice"))
  tab.press("ctrl+z")
  expect offer(tab) == for_commuter
}

test "the button and the sentence fit a phone, even with a long name" {
  set_time_limit(120s)
  var mix = samples.first_mix()
  mix.relabel(0, "Supercalifragilisticexpialidocious".repeat(2), [])
  tab = open_with(mix)
  tab.resize(360, 800)
  for part in ["html", ".advice button"] { expect not tab.overflows_horizontally(css(part)) }
  tab.tap(button)
  expect tab.value(css(".strip.selected input")) == "25"
  for part in ["html", ".advice p"] { expect not tab.overflows_horizontally(css(part)) }
}
