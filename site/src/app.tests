import json
import test_tabs { css, open_tab }
import ./rules/examples { morning_drive, on, with_daypart }
import ./rules/mix { Color, Mix, Written, WrittenCategory }
import ./rules/samples
import ./steps {
  add_category, add_daypart, category_names, change_days, chosen_names, compared_names, open_with,
  remove_category, shares, store_mix, trade, turnovers,
}

with test_tabs

test "changes are undone and redone one at a time, by the buttons or the keys" {
  tab = open_tab("/")
  expect tab.is_disabled("Undo") and tab.is_disabled("Redo")
  trade(tab, "More slots for New songs", "Take a slot from Oldies")
  tab.click("More songs in Hits")
  tab.hide()
  tab.show()
  tab.click("Undo")
  expect tab.value("Songs in Hits") == "20" and shares(tab) == ["5", "4", "3"]
  tab.press("ctrl+z")
  expect shares(tab) == ["5", "3", "4"] and tab.is_disabled("Undo")
  tab.press("ctrl+shift+z")
  tab.click("Redo")
  expect tab.value("Songs in Hits") == "21" and shares(tab) == ["5", "4", "3"]
}

test "undoing the category in view shows the first one instead" {
  tab = open_tab("/")
  add_category(tab, "Local")
  tab.click("Undo")
  expect chosen_names(tab) == ["Hits"] and tab.count(css(".play")) == 840
}

test "the mix outlasts a reload" {
  tab = open_tab("/")
  trade(tab, "More slots for New songs", "Take a slot from Oldies")
  tab.reload()
  expect turnovers(tab) == ["4 h", "6 h 15 min", "3 d 1 h"]
}

test "two tabs work on one mix, and neither can undo the other's change" {
  (first, second) = (open_tab("/"), open_tab("/"))
  first.click("More songs in Hits")
  trade(second, "More slots for New songs", "Take a slot from Oldies")
  expect turnovers(first) == ["4 h 12 min", "6 h 15 min", "3 d 1 h"] and first.is_disabled("Undo")
}

test "a form stays with its category when another tab removes the one above" {
  (first, second) = (open_tab("/"), open_tab("/"))
  first.click("Edit New songs")
  first.type("Name", "Fresh")
  remove_category(second, "Hits", "Oldies")
  first.click("Save")
  expect category_names(first) == ["Fresh", "Oldies"]
}

test "a stored mix is used only if it fills its hour" {
  tab = open_tab("/")
  filled = `{"slots":9,"categories":[{"name":"Jazz","color":"blue","songs":40,"slots":9}]}`
  tab.store(:local, "mix", filled)
  expect shares(tab) == ["9"]
  tab.store(:local, "mix", filled.replace("9}", "8}"))
  tab.reload()
  expect shares(tab) == ["5", "3", "4"]
}

test "a stored mix that lists a song twice doesn't play it twice running" {
  tab = open_tab("/")
  jazz = `{"name":"Jazz","color":"blue","songs":3,"slots":3,"titles":["A","A","B"]}`
  tab.store(:local, "mix", `{"slots":3,"categories":[` + jazz + `]}`)
  tab.reload()
  expect tab.texts(css(".hour-log tbody td:nth-child(2)")) == ["A", "B", "Jazz #3"]
}

test "a mix that was saved with a link's bad names is mended, and the other saved mixes stay" {
  tab = open_tab("/")
  good = json.encode(samples.first_mix())
  bad = good.replace("New songs", "hits").replace("Oldies", "")
  mixes = `{"name":"Good","mix":` + good + `},{"name":"Bad","mix":` + bad + `}`
  tab.store(:local, "saved mixes", `{"mixes":[` + mixes + `]}`)
  tab.reload()
  expect compared_names(tab) == ["Current mix", "Good", "Bad"]
  tab.click("Open Bad")
  expect category_names(tab) == ["Hits", "hits (2)", "Unnamed"]
}

test "stored text that isn't a mix is set aside at the next save" {
  tab = open_tab("/")
  tab.store(:local, "mix", "oops")
  tab.reload()
  expect shares(tab) == ["5", "3", "4"]
  tab.click("More songs in Hits")
  tab.reload()
  expect tab.value("Songs in Hits") == "21" and tab.stored(:local, "mix.unread") == "oops"
}

test "a daypart's days are stored as flags, and a listener's as numbers" {
  tab = open_tab("/")
  add_daypart(tab, "Late", "Sun Tue", "11 pm", "2 am")
  late = `{"letter":"a","name":"Late","times":{"days":[false,true,false,false,false,false,true],"from":23,"to":2},"clock":{"slots":12,"shares":[5,3,4]}}`
  expect tab.stored(:local, "mix")?.ends_with(`"dayparts":[` + late + `]}`) == true

  change_days(tab, "Sun Tue")
  expect tab.stored(:local, "audience")
    == `{"changed":[["commuter",{"days":[0,2,3,4,6],"spells":[{"from":450,"to":495},{"from":1035,"to":1080}]}]]}`
}

test "the page still works when the browser won't store anything" {
  tab = open_tab("/")
  tab.set_storage_full(true)
  for _ in 0..2 { tab.click("More songs in Hits") }
  tab.hide()
  tab.show()
  expect tab.value("Songs in Hits") == "22"
}

// A chart's bar has its title in the log, and a dot in the log has its name in the mixer.
test "every other tooltip can take the focus, or its words can be shown" {
  tab = open_tab("/")
  tab.press_in("Show titles", "space")
  expect tab.count(css("[data-tip]")) > 0
  expect tab.count(css("[data-tip]:not(button, [tabindex='0'], .play, .hour-log .dot)")) == 0
}

// Six categories in twenty slots, with long names and lists.
fn largest_mix() -> Mix {
  categories = Color.all.map(color => WrittenCategory {
    name: "Very long name for the {color.name}",
    color,
    slots: if color == :violet { 15 } else { 1 },
    songs: if color == :violet { 360 } else { 999 },
    titles: ["Supercalifragilisticexpialidocious (The Extended Live Version in {color.name})"],
  })

  Written { slots: 20, categories }.checked() else panic("the slots don't make an hour")
}

test "the largest mix fits a phone, a tablet and a laptop" {
  set_time_limit(120s)
  tab = open_tab("/")
  store_mix(tab, largest_mix())
  expect tab.count(css(".play.repeat")) == 6 * 24 * 15
  for width in [360, 768, 1024, 1440] {
    tab.resize(width, 800)
    expect not tab.overflows_horizontally(css("html"))
    expect not tab.overflows_horizontally(css(".console"))
  }
}

// Six dayparts of twenty slots and fewer, with long names.
fn most_dayparts() -> Mix {
  var mix = largest_mix()
  for day in 0..6 {
    name = "Supercalifragilisticexpialidocious{day} and the rest of the morning team's show"
    mix = with_daypart(mix, name, on([day], 8 - day, 9 + 3 * day % 15), [
      15 - 2 * day,
      1,
      1,
      1,
      1,
      1,
    ])
  }

  mix
}

test "the most dayparts fit a phone, a tablet and a laptop" {
  set_time_limit(120s)
  tab = open_tab("/")
  store_mix(tab, most_dayparts())
  tab.type("Clock", most_dayparts().dayparts[5].name)
  for width in [360, 768, 1024, 1440] {
    tab.resize(width, 800)
    for part in ["html", ".console", ".map"] { expect not tab.overflows_horizontally(css(part)) }
  }
}

test "whatever is pressed, the shares fill the record" {
  set_time_limit(240s)
  tab = if each(false, true) { open_with(morning_drive()) } else { open_tab("/") }
  for _ in 0..10 {
    tab.run_random_steps(12)
    expect shares(tab).sum(share => share.to_int() else panic("not a number"))
      == tab.count(css(".wedge"))
  }
}
