// The mix that's being worked on, and which of its categories is in view.
import ../rules/log
import ../rules/mix { Mix, Trade }
import ../rules/rotation { ListSize }
import ../rules/samples

pub var current = samples.first_mix()
pub live plays = log.of_week(@current)

var picked: Size = 0
pub live selected: Size = if @picked < @current.categories.size { @picked } else { 0 }
pub live category = @current.categories[@selected]

pub fn select(index: Size) { @picked = index }

fn change(make_change: fn(edit Mix)) { make_change(edit @current) }

pub fn trade(wanted: Trade) { change(it => it.trade(wanted)) }

pub fn resize_list(index: Size, songs: ListSize) {
  change(it => it.resize_list(index, songs))
  select(index)
}

pub fn relabel(index: Size, name: Str, titles: [Text]) {
  change(it => it.relabel(index, name, titles))
  select(index)
}

pub fn add_category(name: Str, titles: [Text]) {
  change(it => if it.add_category(name) is some(index) { it.relabel(index, name, titles) })
  select(@current.categories.size - 1)
}

pub fn remove_category(index: Size, heir: Size) {
  change(it => it.remove_category(index, heir))
  select(if heir < index { heir } else { heir - 1 })
}
