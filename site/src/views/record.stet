// The clock that's in view, drawn as a record with a wedge for each slot.
import ../state/desk

const inner_radius = 50.0
const outer_radius = 92.0

pub view Record() {
  live order = desk.clock.running_order()
  live names = @order.map(owner => desk.current.categories[owner].name)
  live hours: Text = if desk.current.dayparts.is_empty() {
    "Each hour"
  } else {
    desk.current.clock_name(desk.shown_daypart)
  }

  <svg
    class="record"
    viewBox="-100 -100 200 200"
    role="img"
    aria-label="{@hours} plays {@names.join(", ")}"
  >
    <circle class="vinyl" r="99"/>
    for slot, owner in @order key slot {
      <Wedge slot={slot} owner={owner}/>
    }
    for radius in 57..90 by 7 { <circle class="groove" r={radius}/> }
    <circle class="label" r="43"/>
    <text class="size" y="4">"{desk.clock.slots}"</text>
    <text class="unit" y="19">
      if desk.clock.slots == 1 { "song an hour" } else { "songs an hour" }
    </text>
  </svg>
}

view Wedge(slot: Size, owner: Size) {
  category = desk.current.categories.get(owner) else return
  sweep = 1.0 / F64(desk.clock.slots)

  // One dash of a thick ring makes a wedge, even when it has to go all the way round.
  <circle
    class="wedge color-{category.color.name}"
    class.selected={owner == desk.selected}
    r={(inner_radius + outer_radius) / 2.0}
    stroke-width={outer_radius - inner_radius}
    role="presentation"
    pathLength="360"
    stroke-dasharray="{sweep * 360.0 - 1.5} 360"
    transform="rotate({F64(slot) * sweep * 360.0 - 89.25})"
    on.click={desk.select(owner)}
  />
}
