// Whatever happens while a suggested size is being pressed, the press takes the offer that showed
// when it began, or else nothing.
import test_tabs { BrowserTab, css }
import ../rules/clock { Trade }
import ../rules/mix { Mix }
import ../rules/samples
import ./steps { chosen_names, list_sizes, open_with, set_songs, store_mix, turnovers }

with test_tabs

// The first two lists are alike, so an offer for one can pass for the other's.
fn twin_lists() -> Mix { samples.three_way((5, 20), (5, 20), (2, 220)) }

table Button   | selector: Str               | songs: Int {
  for_week     | ".offers button:last-child" | 18
  for_listener | ".advice button"            | 25
}

// All that the button offers, and for which list.
fn offer(tab: BrowserTab, button: Button) -> List<Text> {
  chosen_names(tab) + tab.texts(css(button.selector))
}

fn expect_taken(tab: BrowserTab, button: Button, shown: Str, sizes_before: [Text]) {
  expect shown.starts_with("Use {button.songs} songs")
  expect list_sizes(tab) == ["{button.songs}"] + sizes_before[1..]
  expect shown.ends_with("Back every {turnovers(tab)[0]}")
  expect shown.contains(match button {
    :for_week => "→ {tab.count(css(".play.repeat"))} "
    :for_listener => "→ {tab.count(css(".discs .again"))} ("
  })
}

type Presser = mouse | finger | space_bar

fn Presser.hold(self, tab: BrowserTab, target: Str) {
  match self {
    :mouse => {
      tab.hover(target)
      tab.pointer_down()
    }
    :finger => tab.finger_down(target, 30.0, 15.0)
    :space_bar => {
      tab.focus(target)
      tab.key_down("space")
    }
  }
}

fn Presser.let_go(self, tab: BrowserTab) {
  match self {
    :mouse => tab.pointer_up()
    :finger => tab.finger_up()
    :space_bar => {
      tab.key_repeat("space")
      tab.key_up("space")
    }
  }
}

test "a press that enters a typed size takes the offer only if that leaves it as it was" {
  set_time_limit(120s)
  (button, presser) = (Button.all[each(0..Button.all.size)], each(Presser.mouse, Presser.finger))
  (list, typed) = each(("Hits", "15"), ("Hits", "17"), ("Hits", "20"), ("New songs", "15"))
  tab = open_with(twin_lists())
  shown = offer(tab, button)
  set_songs(tab, list, typed)
  (entered, is_kept) = (list_sizes(tab), offer(tab, button) == shown)

  store_mix(tab, twin_lists())
  tab.reload()
  tab.type("Songs in {list}", typed)
  presser.hold(tab, css(button.selector))
  presser.let_go(tab)
  if is_kept {
    expect_taken(tab, button, shown[1], entered)
  } else {
    expect list_sizes(tab) == entered
  }
}

// What another tab does to the twin lists.
type Change = resize_oldies | resize_hits | trade | remove_hits

fn Change.made(self) -> Mix {
  var it = twin_lists()
  match self {
    :resize_oldies => it.resize_list(2, 221)
    :resize_hits => it.resize_list(0, 24)
    :trade => it.trade(none, Trade { giver: 0, taker: 2 })
    :remove_hits => it.remove_category(0, 2)
  }

  it
}

test "a press that's held while another tab changes the mix takes the offer only if that stays" {
  set_time_limit(120s)
  button = Button.all[each(0..Button.all.size)]
  presser = Presser.all[each(0..Presser.all.size)]
  change = Change.all[each(0..Change.all.size)]
  tab = open_with(twin_lists())
  shown = offer(tab, button)
  presser.hold(tab, css(button.selector))
  store_mix(tab, change.made())
  (changed, is_kept) = (list_sizes(tab), offer(tab, button) == shown)
  expect is_kept == (change == :resize_oldies)

  presser.let_go(tab)
  if is_kept {
    expect_taken(tab, button, shown[1], changed)
  } else {
    expect list_sizes(tab) == changed
  }
}

test "a key that's held down takes one offer, and not the next one too" {
  tab = open_with(samples.three_way((5, 2), (3, 25), (4, 220)))
  target = css(Button.for_listener.selector)
  tab.focus(target)
  tab.key_down("enter")
  taken = list_sizes(tab)
  expect taken[0] != "2" and tab.is_focused(target)
  tab.key_repeat("enter")
  tab.key_up("enter")
  expect list_sizes(tab) == taken
}
