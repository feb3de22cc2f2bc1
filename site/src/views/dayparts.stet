// The mix's clocks, and when each one plays.
import icons { Icon }
import ../rules/daypart { Daypart, Letter, usual_name }
import ../state/desk
import ../words
import ./daypart_dialog { DaypartDialog }

pub view Dayparts() {
  var is_adding = false

  // The form isn't in its row, so that it keeps what's typed if another tab removes the daypart.
  var edited: Letter? = none

  // This takes the focus when the button that had it goes.
  <section class="panel" aria-label="Dayparts" tabindex="-1">
    <header>
      <hgroup>
        <h2>"Dayparts"</h2>
        <p>"Give mornings, nights or weekends a clock of their own."</p>
      </hgroup>
      if desk.current.unused_letter() is not none {
        <button on.click={@is_adding = true}><Icon name={icons.plus}/>"Add a daypart"</button>
      }
    </header>
    <ul class="clocks">
      <li>
        <div><strong>{usual_name}</strong><small>"Any hour that no daypart covers"</small></div>
      </li>
      for it in desk.current.dayparts key it.letter {
        <Row part={it} on.open={@edited = it.letter}/>
      }
    </ul>
    if @is_adding { <DaypartDialog letter={none} on.close={@is_adding = false}/> }
    if @edited is not none { <DaypartDialog letter={@edited} on.close={@edited = none}/> }
  </section>
}

view Row(part: Daypart, on.open) {
  <li>
    <div><strong class="clipped">{part.name}</strong><small>{words.times_of(part.times)}</small></div>
    <button
      class="icon ghost small"
      aria-label="Edit the daypart {part.name}"
      data-tip="Edit its name and times"
      on.click={on.open()}
    >
      <Icon name={icons.pencil}/>
    </button>
  </li>
}
