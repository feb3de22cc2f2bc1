// The week of the selected category, under a verdict on it.
import widgets/tabs
import ../rules/airplay
import ../rules/repeats { LookBack }
import ../rules/rotation { Rotation, hours_in_day }
import ../state/desk
import ../state/lens
import ../words
import ./follow { Follow }
import ./sizes { Sizes }
import ./week_chart { WeekChart }

pub view Week() {
  live indexes: List<Size> = List.filled_by(desk.current.categories.size, index => index)
  live soonest =
    airplay.soonest_return(desk.plays, desk.selected).map(words.span) else "none this week"

  <section class="panel color-{desk.category.color.name}" aria-label="The week">
    <header>
      <tabs.Tabs
        id="week"
        aria-label="Category"
        items={@indexes}
        selected={desk.selected}
        on.select={desk.select(value)}
      >
        view label(index) { <TabLabel index={index}/> }
      </tabs.Tabs>
      <label class="inline">
        "Flag the same hour as"
        <select value={lens.look_back} on.change={lens.set_look_back(value)}>
          for choice in LookBack.all { <option value={choice.name}>{choice.label}</option> }
        </select>
      </label>
    </header>
    <tabs.Panel id="week" class="stack">
      <hgroup class="verdict" aria-live="polite">
        <h2>{verdict(desk.rotation, lens.look_back)}</h2>
        <p>{reason(desk.rotation)}</p>
        <p class="soonest">"Soonest return: " <strong>{@soonest}</strong></p>
      </hgroup>
      <WeekChart name={desk.category.name} rotation={desk.rotation} titles={desk.list}/>
      <Follow/>
      <Sizes rotation={desk.rotation}/>
    </tabs.Panel>
  </section>
}

view TabLabel(index: Size) {
  category = desk.current.categories.get(index) else return
  count = repeats.count(desk.rotations[index], lens.look_back)

  <span class="dot color-{category.color.name}"></span>
  {category.name}
  if count > 0 {
    <span class="badge danger">
      {count.with_commas()}<span class="sr-only">" same-hour repeats"</span>
    </span>
  }
}

fn verdict(rotation: Rotation, look_back: LookBack) -> Text {
  if rotation.turns_in_week() == 0 { return "This list is off the air" }
  stuck = airplay.stuck_songs(rotation)
  if stuck == rotation.songs { return "Every song lands at the same hour every day" }
  if stuck > 0 {
    return "{stuck.with_noun("song lands", "songs land")} at the same hour every day"
  }

  count = repeats.count(rotation, look_back)
  if count == 0 { return "No song plays in the same hour as {look_back.label}" }
  "{count.with_commas()} of {rotation.turns_in_week().with_commas()} plays are in the same hour as {look_back.label}"
}

fn reason(rotation: Rotation) -> Text {
  if rotation.turns_in_week() == 0 { return "Give it a slot in the hour to see its week." }
  sizes = "{rotation.songs.with_noun("song", "songs")} and {rotation.slots_in(0).with_noun("slot", "slots")}"
  pace = "With {sizes} an hour, the list comes around every {words.turnover(rotation)}."
  fits_the_day = rotation.turns_before(hours_in_day) % rotation.songs == 0
  if fits_the_day {
    "{pace} That fits a day exactly, so each day is a copy of Monday."
  } else {
    pace
  }
}
