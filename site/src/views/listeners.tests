// The figures here were worked out apart from this program, by playing the week from queues.
import test_tabs { BrowserTab, css, open_blank_tab, open_tab }
import ../page_tests/steps { choose_listener, percents, set_songs, set_titles, style_of }

with test_tabs

test "the commuter hears the stuck hits on every drive" {
  tab = open_tab("/")
  expect percents(tab) == ["39%", "55%", "59%", "29%"]
  expect style_of(tab, css("[aria-selected=true] .gauge span")) == "width:39%"
  expect tab.texts(css(".habit")) == [
    "Listens Mon–Fri, 7:30 am to 8:15 am and 5:15 pm to 6:00 pm. Hears 90 songs, including 35 repeats.",
  ]
  expect tab.count(css(".discs .disc")) == 90 and tab.count(css(".discs .again")) == 35
  expect tab.texts(css(".diary-day:nth-child(5) .color-violet")) == List.filled(7, "5")
  expect tab.texts(css(".most-heard .clipped"))[..3]
    == ["Plastic Horizon", "Reckless Mirrors", "Paper Satellites"]
  expect tab.texts(css(".most-heard strong")) == List.filled(5, "×5")
}

test "one more hit spares everyone but the office, which listens all day" {
  tab = open_tab("/")
  tab.click("More songs in Hits")
  expect percents(tab) == ["26%", "25%", "59%", "21%"]
  expect tab.texts(css(".most-heard strong")) == ["×3", "×3", "×2", "×2", "×2"]
}

test "another listener's diary has only their days" {
  tab = open_tab("/")
  choose_listener(tab, "Weekender")
  expect tab.texts(css(".diary-day small")) == ["Sat", "Sun"]

  // Saturday's 10 am is hour 130, so its second hit is turn 651, the 12th song.
  third = css(".diary-day:first-child .disc:nth-child(3)")
  expect tab.attribute(third, "data-tip") == "Quiet Roses · 10:10 am"
  expect tab.count(css(".discs .disc")) == 72 and tab.count(css(".discs .again")) == 21
}

test "with long enough lists, nobody hears a song twice" {
  tab = open_tab("/")
  for category in ["Hits", "New songs", "Oldies"] { set_songs(tab, category, "999") }
  expect percents(tab) == ["0%", "0%", "0%", "0%"]
  expect tab.is_visible("They never hear a song twice.")
}

test "the diary's titles follow a list that's cut short" {
  tab = open_tab("/")
  set_titles(tab, "Oldies", "Jolene")

  // The commuter hears oldies at 7:30, 7:50, 8:05, 5:15, 5:30 and 5:50.
  expect tab.texts(css(".most-heard li:first-child > *"))[1..] == ["Jolene", "×30"]
  expect tab.count(css(".discs .disc")) == 90
}

test "the songs that a listener hears can be read with the keyboard" {
  tab = open_tab("/")
  choose_listener(tab, "Weekender")
  tab.press_in("Show titles", "space")
  heard = tab.texts(css(".hearing .title"))
  expect heard.size == 72 and heard[2] == "Quiet Roses · 10:10 am"
}

// Opens the page with these times already saved for the commuter.
fn open_with_commute(days: Str, spells: [(Int, Int)]) -> BrowserTab {
  written = spells.map(((from, to)) => `{"from":` + "{from * 60}" + `,"to":` + "{to * 60}" + `}`)
  habit = `{"days":` + days + `,"spells":[` + written.join(",") + `]}`
  tab = open_blank_tab()
  tab.store(:local, "audience", `{"changed":[["commuter",` + habit + `]]}`)
  tab.visit("/")
  tab
}

test "a Sunday night runs on into Monday, which comes first, and every figure follows" {
  tab = open_with_commute("[6]", [(23, 5)])
  expect tab.has_text(css(".habit"), "Hears 72 songs, including 17 repeats.")
  expect tab.texts(css(".diary-day small")) == ["Mon", "Sun"]
  expect [1, 2].map(row => tab.count(css(".diary-day:nth-child({row}) .disc"))) == [60, 12]
  expect percents(tab)[0] == "24%" and tab.texts(css(".figure"))[1] == "24%"
  expect tab.texts(css(".advice button > *"))[..2]
    == ["Use 25 songs in Hits", "Their repeats: 17 → 12 (24% → 17%)"]
}

test "a Saturday night stays in its own hours, and so does a Sunday that ends at midnight" {
  (days, until, heard) = each(
    ("[5]", 5, "Hears 72 songs, including 10 repeats."),
    ("[6]", 0, "Hears 12 songs, including 0 repeats."),
  )
  expect open_with_commute(days, [(23, until)]).has_text(css(".habit"), heard)
}

test "a play that's in both Sunday's night and Monday's own spell is heard once" {
  tab = open_with_commute("[0,6]", [(23, 2), (1, 3)])
  expect tab.has_text(css(".habit"), "Hears 108 songs, including 35 repeats.")
  expect percents(tab) == ["32%", "55%", "59%", "29%"]
}
