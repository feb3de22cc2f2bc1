// The mix that's being worked on, and which of its categories and clocks are in view.
import storage
import tab
import extra/undo { History }
import ../rules/calendar { hours_in_week }
import ../rules/clock { Trade }
import ../rules/daypart { Letter, Times }
import ../rules/log { Play }
import ../rules/mix { Mix }
import ../rules/rotation { ListSize }
import ../rules/samples
import ../rules/titles

var history = History<Mix>.new(max_steps: 200)
pub live can_undo = @history.can_undo()
pub live can_redo = @history.can_redo()

// Once another tab has changed the mix, an Undo here would erase its work.
live stored = storage.slot("mix", samples.first_mix(), on.outside_change: @history.clear())
pub live current = @stored.value
pub live plays = log.of_week(@current)
pub live rotations = @current.rotations()

// A tab that's asleep can miss another's changes, and would then save its old mix over them. But
// after a failed save, this tab has the only copy of its own.
task catch_up {
  run while tab.visible

  if not @stored.has_failed { @stored.read_again() }
}

// The daypart that has each hour of the week.
pub live owners: List<Size?> = List.filled_by(hours_in_week, hour => @current.daypart_at(hour))
pub live plays_usual_hour = @owners.has(none)

pub live lists = titles.of(@current)

pub fn title_of(play: Play) -> Text { @lists[play.category][play.song] }

var picked: Size = 0
pub live selected: Size = if @picked < @current.categories.size { @picked } else { 0 }
pub live category = @current.categories[@selected]
pub live rotation = @rotations[@selected]
pub live list = @lists[@selected]

pub fn select(index: Size) { @picked = index }

// The daypart whose clock the record and the slot controls show, or none for the usual hour.
var picked_letter: Letter? = none
pub live shown_daypart: Size? = @current.dayparts.find_where(it => it.letter == @picked_letter)
pub live shown_letter: Letter? = @shown_daypart.map(index => @current.dayparts[index].letter)
pub live clock = @current.clock_of(@shown_daypart)

pub fn show_clock(letter: Letter?) { @picked_letter = letter }

fn change(make_change: fn(edit Mix)) {
  var next = copy @current
  @history.change(edit next, make_change)
  @stored.set(next)
}

pub fn step_back() {
  var next = copy @current
  if @history.undo(edit next) { @stored.set(next) }
}

pub fn step_forward() {
  var next = copy @current
  if @history.redo(edit next) { @stored.set(next) }
}

pub fn open(other: Mix) { change(it => it = other) }

pub fn trade(wanted: Trade) {
  owner = @shown_daypart
  change(it => it.trade(owner, wanted))
}

pub fn resize_list(index: Size, songs: ListSize) {
  change(it => it.resize_list(index, songs))
  select(index)
}

pub fn relabel(index: Size, name: Str, titles: [Text]) {
  change(it => it.relabel(index, name, titles))
  select(index)
}

pub fn add_category(name: Str, titles: [Text]) {
  change(it => {
    _ = it.add_category(name, titles) else panic("the form let a bad category by")
  })

  select(@current.categories.size - 1)
}

pub fn remove_category(index: Size, heir: Size) {
  change(it => it.remove_category(index, heir))
  select(if heir < index { heir } else { heir - 1 })
}

pub fn add_daypart(name: Str, times: Times) {
  change(it => {
    _ = it.add_daypart(name, times) else panic("the form let a bad daypart by")
  })

  show_clock(@current.dayparts.last()?.letter)
}

pub fn change_daypart(index: Size, name: Str, times: Times) {
  change(it => it.change_daypart(index, name, times))
  show_clock(@current.dayparts[index].letter)
}

pub fn remove_daypart(index: Size) { change(it => it.remove_daypart(index)) }
