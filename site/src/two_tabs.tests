// Whatever another tab does to the mix, neither tab's work is lost without a word.
import json
import test_tabs { BrowserTab, css, open_blank_tab }
import ./rules/clock { Trade }
import ./rules/mix { Mix }
import ./rules/samples

with test_tabs

// A short hour is quick to draw.
fn small_mix() -> Mix { samples.three_way((1, 20), (1, 25), (1, 220)) }

fn open_small_mix() -> BrowserTab {
  tab = open_blank_tab()
  tab.store(:local, "mix", json.encode(small_mix()))
  tab.visit("/")
  tab
}

// What the other tab does to that mix, and whether that's in the way of each form.
table Change   | stops_editing: Bool | stops_adding: Bool {
  trade        | false               | false
  resize_hits  | false               | false
  rename_hits  | true                | false
  title_hits   | true                | false
  title_oldies | false               | false
  remove_hits  | true                | false
  replace_hits | true                | false
  fill_up      | false               | true
}

fn Change.made(self) -> Mix {
  var it = small_mix()
  match self {
    :trade => it.trade(none, Trade { giver: 0, taker: 1 })
    :resize_hits => it.resize_list(0, 21)
    :rename_hits => it.relabel(0, "Theirs", [])
    :title_hits => it.relabel(0, "Hits", ["Their song"])
    :title_oldies => it.relabel(2, "Oldies", ["Their song"])
    :remove_hits => it.remove_category(0, 1)
    :replace_hits => {
      it.remove_category(0, 1)
      _ = it.add_category("Theirs", ["Their song"])
    }
    :fill_up => for name in ["Local", "Soul", "Live"] { _ = it.add_category(name, []) }
  }

  it
}

fn stored_mix(tab: BrowserTab) -> Mix {
  json.decode<Mix>(tab.stored(:local, "mix") else panic("no mix is stored"))
}

test "a form saves beside another tab's change, or else keeps what was typed and says why" {
  set_time_limit(120s)
  (is_adding, change) = (each(false, true), Change.all[each(0..Change.all.size)])
  tab = open_small_mix()
  tab.click(if is_adding { "Add a category" } else { "Edit Hits" })
  tab.type("Name", "Mine")
  tab.type(css("textarea"), "My song")
  var expected = change.made()
  tab.store(:local, "mix", json.encode(expected))

  is_stopped = if is_adding { change.stops_adding } else { change.stops_editing }
  expect tab.count(css("dialog .alert")) == Int(is_stopped)
  expect tab.value(css("textarea")) == "My song"
  if not is_stopped {
    tab.click("Save")
    if is_adding {
      _ = expected.add_category("Mine", ["My song"])
    } else {
      expected.relabel(0, "Mine", ["My song"])
    }
  }

  expect stored_mix(tab) == expected
}
