// The week of the selected category, under a verdict on it.
import widgets/tabs
import ../rules/airplay
import ../rules/repeats { LookBack }
import ../rules/returns
import ../rules/rotation { Rotation }
import ../state/desk
import ../state/lens
import ../words
import ./chart_sizes { ChartSizes }
import ./follow { Follow }
import ./week_chart { WeekChart }

pub view Week() {
  live indexes: List<Size> = List.filled_by(desk.current.categories.size, index => index)
  live soonest =
    returns.soonest_return(desk.plays, desk.selected).map(words.span) else "none this week"

  <section class="panel color-{desk.category.color.name}" aria-label="The week">
    <header>
      <tabs.Tabs
        id="week"
        aria-label="Category"
        items={@indexes}
        selected={desk.selected}
        on.select={desk.select(value)}
      >
        view label(index) { <TabLabel index={index}/> }
      </tabs.Tabs>
      <label class="inline">
        "Flag the same hour as"
        <select value={lens.look_back} on.change={lens.set_look_back(value)}>
          for choice in LookBack.all { <option value={choice.name}>{choice.label}</option> }
        </select>
      </label>
    </header>
    <tabs.Panel id="week" class="stack">
      <hgroup class="verdict" aria-live="polite">
        <h2>{verdict(desk.rotation, lens.look_back)}</h2>
        <p>{reason(desk.rotation)}</p>
        <p class="soonest">"Soonest return: " <strong>{@soonest}</strong></p>
      </hgroup>
      <WeekChart name={desk.category.name} rotation={desk.rotation} titles={desk.list}/>
      <Follow/>
      <ChartSizes rotation={desk.rotation}/>
    </tabs.Panel>
  </section>
}

view TabLabel(index: Size) {
  category = desk.current.categories.get(index) else return
  count = repeats.count(desk.rotations[index], lens.look_back)

  <span class="dot color-{category.color.name}"></span>
  {category.name}
  if count > 0 {
    <span class="badge danger">
      {count.with_commas()}<span class="sr-only">" same-hour repeats"</span>
    </span>
  }
}

fn verdict(rotation: Rotation, look_back: LookBack) -> Text {
  if rotation.turns_in_week() == 0 { return "This list is off the air" }
  stuck = airplay.stuck_songs(rotation)
  if stuck == rotation.songs { return "Every song lands at the same hour every day" }
  if stuck > 0 {
    return "{stuck.with_noun("song lands", "songs land")} at the same hour every day"
  }

  count = repeats.count(rotation, look_back)
  if count == 0 { return "No song plays in the same hour as {look_back.label}" }
  "{count.with_commas()} of {rotation.turns_in_week().with_commas()} plays are in the same hour as {look_back.label}"
}

fn reason(rotation: Rotation) -> Text {
  if rotation.turns_in_week() == 0 { return how_to_air() }
  songs = rotation.songs.with_noun("song", "songs")
  comes_around = "the list comes around every {words.turnover(rotation)}"
  pace = if rotation.steady_slots() is some(slots) {
    "With {songs} and {slots.with_noun("slot", "slots")} an hour, {comes_around}."
  } else {
    plays = rotation.turns_in_week().with_noun("play", "plays")
    "With {songs} and {plays} a week, {comes_around} on average."
  }

  if rotation.copies_monday() {
    "{pace} That fits a day exactly, so each day is a copy of Monday."
  } else {
    pace
  }
}

fn how_to_air() -> Text {
  if desk.current.dayparts.is_empty() { return "Give it a slot in the hour to see its week." }
  if desk.plays_usual_hour { return "Give it a slot in any clock to see its week." }
  "The usual hour never plays, so give it a slot in a daypart to see its week."
}
