// The mix's clocks, and when each one plays.
import icons { Icon }
import ../rules/calendar { hours_in_day }
import ../rules/daypart { Daypart, Letter, usual_name }
import ../state/desk
import ../words
import ./daypart_dialog { DaypartDialog }

pub view Dayparts() {
  var is_adding = false

  // The form isn't in its row, so that it keeps what's typed if another tab removes the daypart.
  var edited: Letter? = none

  // This takes the focus when the button that had it goes.
  <section class="panel" aria-label="Dayparts" tabindex="-1">
    <header>
      <hgroup>
        <h2>"Dayparts"</h2>
        <p>"Give mornings, nights or weekends a clock of their own."</p>
      </hgroup>
      if desk.current.unused_letter() is not none {
        <button on.click={@is_adding = true}><Icon name={icons.plus}/>"Add a daypart"</button>
      }
    </header>
    <div class="schedule">
      <WeekMap/>
      <ul class="clocks">
        <li>
          <Mark letter={none}/>
          <div>
            <strong>{usual_name}</strong><small>{words.usual_times(desk.plays_usual_hour)}</small>
          </div>
        </li>
        for it in desk.current.dayparts key it.letter {
          <Row part={it} on.open={@edited = it.letter}/>
        }
      </ul>
    </div>
    if @is_adding {
      <DaypartDialog letter={none} on.close={@is_adding = false}/>
    }
    if @edited is not none {
      <DaypartDialog letter={@edited} on.close={@edited = none}/>
    }
  </section>
}

view WeekMap() {
  <div class="map" role="group" aria-label="Which clock has each hour">
    <div class="ticks" aria-hidden="true">
      for hour in 0..hours_in_day by 6 { <span>{words.hour_name(hour)}</span> }
    </div>
    for day, name in words.days key day {
      <span aria-hidden="true">{name}</span>
      <div class="cells" role="img" aria-label="{name}: {spoken(day)}">
        for hour in day * hours_in_day..(day + 1) * hours_in_day {
          <Mark letter={desk.owners[hour].map(index => desk.current.dayparts[index].letter)}/>
        }
      </div>
    }
  </div>
}

// A day's clocks in words, such as "Usual hour from 12 am, Morning drive from 6 am".
fn spoken(day: Size) -> Text {
  var changes = List<Text>()
  for hour in day * hours_in_day..(day + 1) * hours_in_day {
    if changes.is_empty() or desk.owners[hour] != desk.owners[hour - 1] {
      changes.push("{desk.current.clock_name(desk.owners[hour])} from {words.hour_name(hour)}")
    }
  }

  changes.join(", ")
}

// A clock is told by its letter, so its color is only a help.
view Mark(letter: Letter?) {
  if letter is some(it) {
    <span class="mark letter-{it.name}" aria-hidden="true">{it.name.upper_ascii()}</span>
  } else {
    <span class="mark" aria-hidden="true">"·"</span>
  }
}

view Row(part: Daypart, on.open) {
  <li>
    <Mark letter={part.letter}/>
    <div>
      <strong>{part.name}</strong><small>{words.times_of(part.times)}</small>
    </div>
    <button
      class="icon ghost small"
      aria-label="Edit the daypart {part.name}"
      data-tip="Edit its name and times"
      on.click={on.open()}
    >
      <Icon name={icons.pencil}/>
    </button>
  </li>
}
