import test_tabs { css, open_tab }
import ../rules/examples { morning_drive }
import ../page_tests/steps { look_back_to, open_with, set_songs, style_of, trade }

with test_tabs

test "the bars give each nearby size's repeats" {
  tab = open_tab("/")
  expect tab.texts(css(".bars .songs")).join(" ") == "15 16 17 18 19 20 21 22 23 24 25"
  expect tab.texts(css(".bars .count")).join(" ") == "720 0 576 0 0 720 0 0 0 720 0"
  expect tab.texts(css(".bars .current .songs")) == ["20"]
  expect style_of(tab, css(".bars li:nth-child(3) .column")) == "--fill:0.8"
}

test "taking an offer clears the repeats, and then nothing is offered" {
  tab = open_tab("/")
  expect tab.texts(css(".offer strong")) == ["Use 19 songs", "Use 21 songs", "Use 18 songs"]
  expect tab.texts(css(".offer > *"))[1..3] == ["Repeats: 720 → 0", "Back every 3 h 48 min"]

  tab.click(css(".offer strong", text: "Use 21 songs"))
  expect tab.value("Songs in Hits") == "21" and tab.count(css(".play.repeat, .offer")) == 0
  expect tab.is_visible("This list has no same-hour repeats, so there's nothing to suggest.")
}

test "an offer resizes the list in view, and leaves the chart with the count that it promised" {
  tab = open_tab("/")
  tab.click(css(".strip.color-teal .name"))
  look_back_to(tab, "any earlier day")
  set_songs(tab, "New songs", "10")

  // An hour of the day has 21 turns in the week, which reach all of 14 songs and leave 7 repeats.
  expect tab.texts(css(".offer > *"))[..2] == ["Use 15 songs", "Repeats: 264 → 144"]
  expect tab.texts(css(".offer > *"))[3..5] == ["Use 14 songs", "Repeats: 264 → 168"]
  tab.click(css(".offer strong", text: "Use 14 songs"))
  expect tab.count(css(".play.repeat")) == 168
  expect tab.value("Songs in New songs") == "14" and tab.value("Songs in Hits") == "20"
}

test "a list that's far too short is told that no nearby size helps" {
  tab = open_tab("/")
  trade(tab, "More slots for Hits", "Take a slot from Oldies")
  set_songs(tab, "Hits", "1")
  expect tab.count(css(".offer")) == 0
  expect tab.has_text(css(".no-offer"), "No size within 5 songs does better.")
}

test "a size that only moves the repeats to other days isn't offered, and the page says why" {
  tab = open_tab("/")
  set_songs(tab, "Hits", "29")
  expect tab.texts(css(".bars .count"))[4..6] == ["0", "144"] and tab.count(css(".offer")) == 0
  expect tab.texts(css(".no-offer"))
    == ["The sizes that lower this count would put more plays in the same hour as any earlier day."]
}

// Nine slots are 216 turns a day, which moves a list of 16 on by 8. That's less than an hour's 9.
test "a size that would put every song at the same hour every day isn't offered" {
  tab = open_tab("/")
  jazz = `{"name":"Jazz","color":"blue","songs":15,"slots":9}`
  tab.store(:local, "mix", `{"slots":9,"categories":[` + jazz + `]}`)
  expect tab.texts(css(".bars .count"))[5..7] == ["432", "288"]
  expect tab.texts(css(".offer strong")) == ["Use 19 songs"]

  set_songs(tab, "Jazz", "16")
  expect tab.texts(css(".verdict h2")) == ["Every song lands at the same hour every day"]
}

test "the page says why, when the only size with a lower count would make the list stuck" {
  tab = open_tab("/")
  jazz = `{"name":"Jazz","color":"blue","songs":30,"slots":18}`
  tab.store(:local, "mix", `{"slots":18,"categories":[` + jazz + `]}`)
  expect tab.texts(css(".no-offer"))
    == ["The sizes that lower this count would leave more songs at the same hour every day."]
}

test "the sizes are judged over the week with its dayparts" {
  tab = open_with(morning_drive())
  expect tab.texts(css(".offer > :is(strong, span)"))
    == ["Use 22 songs", "Repeats: 286 → 0", "Use 25 songs", "Repeats: 286 → 0"]
  counts = tab.texts(css(".bars .count"))
  expect [counts[3], counts[5], counts[6]] == ["0", "286", "0"]

  // Sizes 18 and 21 are withheld, since they'd raise this count.
  look_back_to(tab, "any earlier day")
  others = tab.texts(css(".bars .count")).filter_map(count => count.to_int())
  expect others[5] == 340 and others[3] > 340 and others[6] > 340

  look_back_to(tab, "the day before")
  tab.click(css(".offer strong", text: "Use 22 songs"))
  expect tab.count(css(".play")) == 820 and tab.count(css(".play.repeat")) == 0
}

test "a size that only moves the repeats to the day before isn't offered, here or to a listener" {
  tab = open_tab("/")
  set_songs(tab, "Hits", "28")
  look_back_to(tab, "any earlier day")
  expect tab.count(css(".offer, .advice button")) == 0
  expect tab.texts(css(".no-offer, .advice p")) == [
    "The sizes that lower this count would put more plays in the same hour as the day before.",
    "A nearby size for Hits would help them, but isn't suggested, since it would put more plays in the same hour as the day before.",
  ]
}
