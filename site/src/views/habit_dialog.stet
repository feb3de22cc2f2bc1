// Changes the days and times at which one listener tunes in.
import time { TimeOfDay }
import widgets/dialog
import ../rules/calendar { DayFlags, MinuteOfDay, days_in, flags_of }
import ../rules/habits { Habit, Listener, Spell }
import ../state/audience
import ./form_parts { DayBoxes, FormFooter }

const spell_names: List<Text> = ["First", "Then"]

// What's in the form, which may be half filled.
type TypedSpell { from: TimeOfDay? = none, to: TimeOfDay? = none }
type Entries { days: DayFlags, spells: List<TypedSpell> }

fn entries_for(habit: Habit) -> Entries {
  var spells = habit.spells.map(it => TypedSpell { from: time_of(it.from), to: time_of(it.to) })
  while spells.size < spell_names.size { spells.push(TypedSpell {}) }
  Entries { days: flags_of(habit.days), spells }
}

fn Entries.habit(self) -> Habit {
  Habit {
    days: days_in(@days),
    spells: @spells.filter_map(it => Spell {
      from: minute_of(try it.from),
      to: minute_of(try it.to),
    }),
  }
}

fn Entries.problem(self) -> Text? {
  habit = @habit()
  if habit.days.is_empty() { return "Choose at least one day." }
  if habit.spells.is_empty() or @spells.any(it => (it.from is none) != (it.to is none)) {
    return "Give both a start and an end."
  }

  if habit.spells.any(it => it.from == it.to) { return "A start and its end can't be the same." }
  none
}

fn time_of(minute: MinuteOfDay) -> TimeOfDay {
  TimeOfDay { hour: minute / 60, minute: minute % 60, second: 0, ms: 0 }
}

fn minute_of(moment: TimeOfDay) -> MinuteOfDay { moment.hour * 60 + moment.minute }

pub view HabitDialog(listener: Listener, on.close) {
  // This is a var so that it keeps its first value, by which another tab's change is noticed.
  var opened = audience.habit_of(listener)
  var entries = entries_for(@opened)
  live would_replace = audience.habit_of(listener) != @opened

  fn save() {
    audience.set_habit(listener, @entries.habit())
    on.close()
  }

  <dialog.Dialog aria-label="Listening times" on.close={on.close()}>
    <form on.submit={save()}>
      <h2>"{listener.label}: listening times"</h2>
      <DayBoxes days={edit @entries.days}/>
      for i, name in spell_names key i {
        <div class="times">
          <label>"{name} from" <input type="time" value={edit @entries.spells[i].from}/></label>
          <label>"{name} until" <input type="time" value={edit @entries.spells[i].to}/></label>
        </div>
      }
      <small class="muted">
        "The second pair can be left empty. Either can run past midnight, and Sunday night runs on into Monday."
      </small>
      if @entries.problem() is some(why) { <p class="alert danger" role="alert">{why}</p> }
      if @would_replace {
        <p class="alert warning" role="alert">"Another tab has changed these times."</p>
      }
      <FormFooter
        can_save={@entries.problem() is none}
        would_replace={@would_replace}
        on.cancel={on.close()}
      >
        <button
          type="button"
          class="ghost"
          on.click={@entries = entries_for(listener.usual_habit())}
        >
          "Reset"
        </button>
      </FormFooter>
    </form>
  </dialog.Dialog>
}
