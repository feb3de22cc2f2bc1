// Edits a daypart's name and times, or removes it. With no letter, it adds a daypart.
import widgets/dialog
import ../rules/daypart { Letter, Problem, Times, usual_name }
import ../rules/labels
import ../rules/rotation { days_in_week }
import ../state/desk
import ../state/subject { subject }
import ../words
import ./form_parts { DayBoxes, FormFooter, HourPicker }

// A daypart is known here by its letter, since another tab may move or rename it while the form is
// open.
pub view DaypartDialog(letter: Letter?, on.close) {
  live own = subject(desk.current.dayparts.first_where(it => it.letter == letter))
  live saved = @own.found
  live index = desk.current.dayparts.find_where(it => it.letter == @saved?.letter)
  live others = desk.current.dayparts.filter(it => it.letter != @saved?.letter)
  var opened = @saved
  var typed_name: Text = @saved?.name else ""
  var times = @saved?.times else Times { days: [false; days_in_week], from: 6, to: 10 }
  live name = labels.tidy(@typed_name)
  live problem = daypart.problem(@name, @times, @others)
  live has_room = @others.size < Letter.all.size
  live would_replace =
    @saved is some(now) and (now.name != @opened?.name or now.times != @opened?.times)

  fn save() {
    match @index {
      some(at) => desk.change_daypart(at, @name, @times)
      none => desk.add_daypart(@name, @times)
    }

    on.close()
  }

  fn remove(at: Size) {
    desk.remove_daypart(at)
    on.close()
  }

  <dialog.AlertDialog aria-label="Daypart" on.close={on.close()}>
    <form on.submit={save()}>
      <h2>
        if @index is none { "Add a daypart" } else { "Edit daypart" }
      </h2>
      <label>"Name" <input autofocus value={edit @typed_name}/></label>
      <DayBoxes days={edit @times.days}/>
      <div class="times">
        <HourPicker name="Start" hour={edit @times.from}/>
        <HourPicker name="End" hour={edit @times.to}/>
      </div>
      <small class="muted">
        "Tick the days on which it starts. An end at or before the start falls on the next day."
      </small>
      if @problem is some(problem) and warning(problem) is some(why) {
        <p class="alert danger" role="alert">{why}</p>
      }
      if not @has_room {
        <p class="alert danger" role="alert">"The mix has no room for another daypart."</p>
      }
      if @would_replace and @saved is some(now) {
        <p class="alert warning" role="alert">
          "Another tab has changed this daypart's name or times, or put a new one in its place. "
          {words.at_stake(now.name)}
        </p>
      } else if letter is not none and @saved is none {
        <p class="alert warning" role="alert">
          "Another tab has removed this daypart. Saving adds it again, as a copy of the usual hour."
        </p>
      }
      <FormFooter
        can_save={@problem is none and @has_room}
        would_replace={@would_replace}
        on.cancel={on.close()}
      >
        if @index is some(at) {
          <button type="button" class="ghost" on.click={remove(at)}>"Remove"</button>
        }
      </FormFooter>
    </form>
  </dialog.AlertDialog>
}

// A new form has no name yet, which isn't worth a warning.
fn warning(problem: Problem) -> Text? {
  match problem {
    :no_name => none
    :name_is_usual => "“{usual_name}” is the name for the hours that no daypart covers."
    :name_taken => "Another daypart has that name."
    :no_days => "Choose at least one day."
    :overlap(hour, owner) => "{words.day_and_hour(hour)} is already in {owner}."
  }
}
