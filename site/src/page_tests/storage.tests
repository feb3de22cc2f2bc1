// What the browser keeps, and what the page does when that's damaged or full.
import json
import test_tabs { css, open_tab }
import ../rules/samples
import ./steps {
  add_daypart, category_names, change_days, compared_names, shares, trade, turnovers,
}

with test_tabs

test "the mix outlasts a reload" {
  tab = open_tab("/")
  trade(tab, "More slots for New songs", "Take a slot from Oldies")
  tab.reload()
  expect turnovers(tab) == ["4 h", "6 h 15 min", "3 d 1 h"]
}

test "a daypart's days are stored as flags, and a listener's as numbers" {
  tab = open_tab("/")
  add_daypart(tab, "Late", "Sun Tue", "11 pm", "2 am")
  late = `{"letter":"a","name":"Late","times":{"days":[false,true,false,false,false,false,true],"from":23,"to":2},"clock":{"slots":12,"shares":[5,3,4]}}`
  expect tab.stored(:local, "mix")?.ends_with(`"dayparts":[` + late + `]}`) == true

  change_days(tab, "Sun Tue")
  expect tab.stored(:local, "audience")
    == `{"changed":[["commuter",{"days":[0,2,3,4,6],"spells":[{"from":450,"to":495},{"from":1035,"to":1080}]}]]}`
}

test "a stored mix is used only if it fills its hour" {
  tab = open_tab("/")
  filled = `{"slots":9,"categories":[{"name":"Jazz","color":"blue","songs":40,"slots":9}]}`
  tab.store(:local, "mix", filled)
  expect shares(tab) == ["9"]
  tab.store(:local, "mix", filled.replace("9}", "8}"))
  tab.reload()
  expect shares(tab) == ["5", "3", "4"]
}

test "a stored mix that lists a song twice doesn't play it twice running" {
  tab = open_tab("/")
  jazz = `{"name":"Jazz","color":"blue","songs":3,"slots":3,"titles":["A","A","B"]}`
  tab.store(:local, "mix", `{"slots":3,"categories":[` + jazz + `]}`)
  tab.reload()
  expect tab.texts(css(".hour-log tbody td:nth-child(2)")) == ["A", "B", "Jazz #3"]
}

test "a mix that was saved with a link's bad names is mended, and the other saved mixes stay" {
  tab = open_tab("/")
  good = json.encode(samples.first_mix())
  bad = good.replace("New songs", "hits").replace("Oldies", "")
  mixes = `{"name":"Good","mix":` + good + `},{"name":"Bad","mix":` + bad + `}`
  tab.store(:local, "saved mixes", `{"mixes":[` + mixes + `]}`)
  tab.reload()
  expect compared_names(tab) == ["Current mix", "Good", "Bad"]
  tab.click("Open Bad")
  expect category_names(tab) == ["Hits", "hits (2)", "Unnamed"]
}

test "stored text that isn't a mix is set aside at the next save" {
  tab = open_tab("/")
  tab.store(:local, "mix", "oops")
  tab.reload()
  expect shares(tab) == ["5", "3", "4"]
  tab.click("More songs in Hits")
  tab.reload()
  expect tab.value("Songs in Hits") == "21" and tab.stored(:local, "mix.unread") == "oops"
}

test "the page still works when the browser won't store anything" {
  tab = open_tab("/")
  tab.set_storage_full(true)
  for _ in 0..2 { tab.click("More songs in Hits") }
  tab.hide()
  tab.show()
  expect tab.value("Songs in Hits") == "22"
}
