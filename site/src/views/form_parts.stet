// The fields and buttons that several forms have.
import ../rules/calendar { DayFlags, HourOfDay, hours_in_day }
import ../words

pub view DayBoxes(edit days: DayFlags) {
  <div class="weekdays" role="group" aria-label="Days">
    for day, name in words.days key day {
      <label><input type="checkbox" checked={edit @days[day]}/>{name}</label>
    }
  </div>
}

pub view HourPicker(name: Str, edit hour: HourOfDay, ...label) {
  <label ...>
    {name}
    <select value={edit @hour}>
      for choice in 0..hours_in_day {
        <option value={choice}>{words.hour_name(choice)}</option>
      }
    </select>
  </label>
}

// The children are any buttons that come before Cancel.
pub view FormFooter(can_save: Bool, would_replace: Bool, children: view(), on.cancel) {
  <footer>
    children()
    <button type="button" on.click={on.cancel()}>"Cancel"</button>
    <button class="primary" disabled={not can_save}>
      if would_replace { "Replace" } else { "Save" }
    </button>
  </footer>
}
