// Edits a daypart's name and times, or removes it. With no letter, it adds a daypart.
import widgets/dialog
import ../rules/calendar { no_days }
import ../rules/daypart { Letter, Problem, Times, usual_name }
import ../rules/labels
import ../state/desk
import ../words
import ./form_parts { DayBoxes, HourPicker }
import ./subject_form { SubjectForm, subject }

pub view DaypartDialog(letter: Letter?, on.close) {
  live own = subject(desk.current.dayparts, Letter.all.size, letter.map(it => Int(it)))
  var typed_name: Text = @own.found?.name else ""
  var times = @own.found?.times else Times { days: no_days, from: 6, to: 10 }
  live name = labels.tidy(@typed_name)
  live problem = daypart.problem(@name, @times, @own.others)

  fn save() {
    match @own.index {
      some(at) => desk.change_daypart(at, @name, @times)
      none => desk.add_daypart(@name, @times)
    }

    on.close()
  }

  fn remove(at: Size) {
    desk.remove_daypart(at)
    on.close()
  }

  <dialog.AlertDialog aria-label="Daypart" on.close={on.close()}>
    <SubjectForm
      kind={:daypart}
      own={@own}
      fits={@problem is none}
      why_not={warning(@problem)}
      on.save={save()}
      on.cancel={on.close()}
    >
      <label>"Name" <input autofocus value={edit @typed_name}/></label>
      <DayBoxes days={edit @times.days}/>
      <div class="times">
        <HourPicker name="Start" hour={edit @times.from}/>
        <HourPicker name="End" hour={edit @times.to}/>
      </div>
      <small class="muted">
        "Tick the days on which it starts. An end at or before the start falls on the next day."
      </small>
      view buttons() {
        if @own.index is some(at) {
          <button type="button" class="ghost" on.click={remove(at)}>"Remove"</button>
        }
      }
    </SubjectForm>
  </dialog.AlertDialog>
}

// A new form has no name yet, which isn't worth a warning.
fn warning(problem: Problem?) -> Text? {
  match try problem {
    :no_name => none
    :name_is_usual => "“{usual_name}” is the name for the hours that no daypart covers."
    :name_taken => "Another daypart has that name."
    :no_days => "Choose at least one day."
    :overlap(hour, owner) => "{words.day_and_hour(hour)} is already in {owner}."
  }
}
