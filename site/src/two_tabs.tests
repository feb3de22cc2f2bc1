// Whatever another tab does to the mix, neither tab's work is lost without a word.
import test_tabs { css }
import ./rules/clock { Trade }
import ./rules/examples { on }
import ./rules/mix { Mix }
import ./rules/samples
import ./steps { alerts, open_with, store_mix, stored_mix, type_daypart }

with test_tabs

// A short hour is quick to draw.
fn small_mix() -> Mix { samples.three_way((1, 20), (1, 25), (1, 220)) }

// What the other tab does to that mix, and whether that's in the way of each form.
table Change   | stops_editing: Bool | stops_adding: Bool {
  trade        | false               | false
  resize_hits  | false               | false
  rename_hits  | true                | false
  title_hits   | true                | false
  title_oldies | false               | false
  remove_hits  | true                | false
  replace_hits | true                | false
  fill_up      | false               | true
}

fn Change.made(self) -> Mix {
  var it = small_mix()
  match self {
    :trade => it.trade(none, Trade { giver: 0, taker: 1 })
    :resize_hits => it.resize_list(0, 21)
    :rename_hits => it.relabel(0, "Theirs", [])
    :title_hits => it.relabel(0, "Hits", ["Their song"])
    :title_oldies => it.relabel(2, "Oldies", ["Their song"])
    :remove_hits => it.remove_category(0, 1)
    :replace_hits => {
      it.remove_category(0, 1)
      _ = it.add_category("Theirs", ["Their song"])
    }
    :fill_up => for name in ["Local", "Soul", "Live"] { _ = it.add_category(name, []) }
  }

  it
}

test "a form saves beside another tab's change, or else keeps what was typed and says why" {
  set_time_limit(120s)
  (is_adding, change) = (each(false, true), Change.all[each(0..Change.all.size)])
  tab = open_with(small_mix())
  tab.click(if is_adding { "Add a category" } else { "Edit Hits" })
  tab.type("Name", "Mine")
  tab.type(css("textarea"), "My song")
  var expected = change.made()
  store_mix(tab, expected)

  is_stopped = if is_adding { change.stops_adding } else { change.stops_editing }
  expect alerts(tab).size == Int(is_stopped)
  expect tab.value(css("textarea")) == "My song"
  if not is_stopped {
    tab.click("Save")
    if is_adding {
      _ = expected.add_category("Mine", ["My song"])
    } else {
      expected.relabel(0, "Mine", ["My song"])
    }
  }

  expect stored_mix(tab) == expected
}

fn mix_with_dayparts() -> Mix {
  var it = small_mix()
  _ = it.add_daypart("Early", on([0], 4, 6))
  _ = it.add_daypart("Late", on([0], 20, 22))
  it
}

// The forms edit Late to end at 11 pm, or add Monday from 11 pm to midnight.
table DaypartChange | stops_editing: Bool | stops_adding: Bool {
  trade_in_late     | false               | false
  remove_category   | false               | false
  remove_early      | false               | false
  rename_late       | true                | false
  move_late         | true                | false
  remove_late       | true                | false
  replace_late      | true                | false
  take_the_name     | true                | true
  take_the_hours    | true                | true
  fill_up           | false               | true
}

fn DaypartChange.made(self) -> Mix {
  var it = mix_with_dayparts()
  match self {
    :trade_in_late => it.trade(1, Trade { giver: 0, taker: 1 })
    :remove_category => it.remove_category(0, 1)
    :remove_early => it.remove_daypart(0)
    :rename_late => it.change_daypart(1, "Theirs", on([0], 20, 22))
    :move_late => it.change_daypart(1, "Late", on([1], 20, 22))
    :remove_late => it.remove_daypart(1)
    :replace_late => {
      it.remove_daypart(1)
      _ = it.add_daypart("Theirs", on([3], 1, 2))
    }
    :take_the_name => it.change_daypart(0, "MINE", on([0], 4, 6))
    :take_the_hours => it.change_daypart(0, "Early", on([0], 22, 6))
    :fill_up => for day in 1..5 { _ = it.add_daypart("Day {day}", on([day], 0, 0)) }
  }

  it
}

test "a daypart's form saves beside another tab's change, or else keeps what was typed" {
  set_time_limit(120s)
  (is_adding, change) = (each(false, true), DaypartChange.all[each(0..DaypartChange.all.size)])
  tab = open_with(mix_with_dayparts())
  if is_adding {
    type_daypart(tab, "Mine", "Mon", "11 pm", "12 am")
  } else {
    tab.click("Edit the daypart Late")
    tab.type("Name", "Mine")
    tab.type("End", "11 pm")
  }

  var expected = change.made()
  store_mix(tab, expected)

  is_stopped = if is_adding { change.stops_adding } else { change.stops_editing }
  expect alerts(tab).size == Int(is_stopped)
  expect tab.value("Name") == "Mine" and tab.value("End") == if is_adding { "0" } else { "23" }
  if not is_stopped {
    tab.click("Save")
    if is_adding {
      _ = expected.add_daypart("Mine", on([0], 23, 0))
    } else {
      late = expected.dayparts.find_where(it => it.name == "Late") else panic("it has gone")
      expected.change_daypart(late, "Mine", on([0], 20, 23))
    }
  }

  expect stored_mix(tab) == expected
}
