// The largest mixes fit every width of screen.
import test_tabs { css, open_tab }
import ../rules/category { Color }
import ../rules/examples { on, with_daypart }
import ../rules/mix { Mix, Written, WrittenCategory }
import ./steps { store_mix }

with test_tabs

// Six categories in twenty slots, with long names and lists.
fn largest_mix() -> Mix {
  categories = Color.all.map(color => WrittenCategory {
    name: "Very long name for the {color.name}",
    color,
    slots: if color == :violet { 15 } else { 1 },
    songs: if color == :violet { 360 } else { 999 },
    titles: ["Supercalifragilisticexpialidocious (The Extended Live Version in {color.name})"],
  })

  Written { slots: 20, categories }.checked() else panic("the slots don't make an hour")
}

test "the largest mix fits a phone, a tablet and a laptop" {
  set_time_limit(120s)
  tab = open_tab("/")
  store_mix(tab, largest_mix())
  expect tab.count(css(".play.repeat")) == 6 * 24 * 15
  for width in [360, 768, 1024, 1440] {
    tab.resize(width, 800)
    expect not tab.overflows_horizontally(css("html"))
    expect not tab.overflows_horizontally(css(".console"))
  }
}

// Six dayparts of twenty slots and fewer, with long names.
fn most_dayparts() -> Mix {
  var mix = largest_mix()
  for day in 0..6 {
    name = "Supercalifragilisticexpialidocious{day} and the rest of the morning team's show"
    mix = with_daypart(mix, name, on([day], 8 - day, 9 + 3 * day % 15), [
      15 - 2 * day,
      1,
      1,
      1,
      1,
      1,
    ])
  }

  mix
}

test "the most dayparts fit a phone, a tablet and a laptop" {
  set_time_limit(120s)
  tab = open_tab("/")
  store_mix(tab, most_dayparts())
  tab.type("Clock", most_dayparts().dayparts[5].name)
  for width in [360, 768, 1024, 1440] {
    tab.resize(width, 800)
    for part in ["html", ".console", ".map"] { expect not tab.overflows_horizontally(css(part)) }
  }
}
