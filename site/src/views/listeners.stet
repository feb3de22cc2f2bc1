// The typical listeners, and the week as one of them hears it.
import icons { Icon }
import widgets/tabs
import ../rules/diary { Diary }
import ../rules/habits { Habit, Listener }
import ../state/audience
import ../state/desk
import ../words
import ./diary_view { DiaryView }
import ./habit_dialog { HabitDialog }
import ./listener_size { ListenerSize }

pub view Listeners() {
  var listener = Listener.commuter
  var is_editing = false
  live habit = audience.habit_of(@listener)
  live heard = diary.keep(@habit, desk.plays)

  <section class="panel">
    <hgroup>
      <h2>"Who keeps hearing the same songs?"</h2>
      <p>"For a listener, a repeat is any song that they've already heard this week."</p>
    </hgroup>
    <tabs.Tabs
      id="listener"
      class="people"
      aria-label="Listener"
      items={Listener.all}
      selected={@listener}
      on.select={@listener = value}
    >
      view label(person) { <Person listener={person}/> }
    </tabs.Tabs>
    <tabs.Panel id="listener" class="stack">
      <div class="row">
        <p class="habit">{summary(@habit, @heard)}</p>
        <button class="small" on.click={@is_editing = true}>
          <Icon name={icons.clock}/>"Change times"
        </button>
      </div>
      <ListenerSize habit={@habit} heard={@heard}/>
      <DiaryView diary={@heard}/>
    </tabs.Panel>
    if @is_editing {
      <HabitDialog listener={@listener} on.close={@is_editing = false}/>
    }
  </section>
}

view Person(listener: Listener) {
  live percent = diary.keep(audience.habit_of(listener), desk.plays).percent_repeats()

  <span class="who">
    match listener {
      :commuter => <Icon name={icons.car}/>
      :school_run => <Icon name={icons.backpack}/>
      :office => <Icon name={icons.briefcase}/>
      :weekender => <Icon name={icons.coffee}/>
    }
    {listener.label}
  </span>
  <span><strong class="percent">"{@percent}%"</strong>" repeats"</span>
  <span class="gauge"><span style.width="{@percent}%"></span></span>
}

fn summary(habit: Habit, heard: Diary) -> Text {
  spells = words.listed(habit.spells.map(words.spell_name))
  songs = heard.hearings.size.with_noun("song", "songs")
  repeats = heard.repeats().with_noun("repeat", "repeats")
  "Listens {words.days_of(habit.days)}, {spells}. Hears {songs}, including {repeats}."
}
