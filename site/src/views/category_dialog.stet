// Edits a category's name and titles, or removes it. With no color, it adds a category.
import widgets/dialog
import ../rules/category { Category, Color, size_after }
import ../rules/labels { Problem }
import ../rules/rotation { max_songs }
import ../rules/titles
import ../state/desk
import ./subject_form { SubjectForm, subject }

pub view CategoryDialog(color: Color?, on.close) {
  live own = subject(desk.current.categories, Color.all.size, color.map(it => Int(it)))
  var typed_name: Text = @own.found?.name else ""
  var lines = @own.found.map(it => it.titles.join("\n")) else ""
  live name = labels.tidy(@typed_name)
  live listed = titles.parse(@lines)
  live problem = labels.problem(@name, @listed, @own.others)

  fn save() {
    match @own.index {
      some(at) => desk.relabel(at, @name, @listed)
      none => desk.add_category(@name, @listed)
    }

    on.close()
  }

  <dialog.AlertDialog aria-label="Category" on.close={on.close()}>
    <SubjectForm
      kind={:category}
      own={@own}
      fits={@problem is none}
      why_not={warning(@problem)}
      on.save={save()}
      on.cancel={on.close()}
    >
      <label>"Name" <input autofocus maxlength="30" value={edit @typed_name}/></label>
      <label>
        "Titles"
        <textarea rows="6" value={edit @lines}></textarea>
        <small>
          "One to a line, in playing order. Changing the number of lines resizes the list to fit. "
          "With none, titles are made up."
        </small>
      </label>
      if @listed.size <= max_songs { <Forecast category={@own.found} listed={@listed}/> }
    </SubjectForm>
    if @own.index is some(at) and not @own.others.is_empty() {
      <Removal index={at} on.close={on.close()}/>
    }
  </dialog.AlertDialog>
}

// What saving these titles would make of the list.
view Forecast(category: Category?, listed: [Text]) {
  live songs = size_after(category, listed)

  <div class="forecast" role="status">
    <p>
      if category is some(it) and it.songs != @songs {
        "The list will go from {it.songs.with_noun("song", "songs")} to {@songs}."
      } else {
        "The list will have {@songs.with_noun("song", "songs")}."
      }
    </p>
    if listed.size > @songs {
      <p class="alert warning">{past_the_end(listed[@songs..])}</p>
    }
  </div>
}

fn past_the_end(unplayed: [Text]) -> Text {
  match unplayed {
    [only] => "1 title is past the list's end, and won't play: “{only}”."
    else => "{unplayed.size} titles are past the list's end, and won't play. The first is “{unplayed[0]}”."
  }
}

// A new form has no name yet, which isn't worth a warning.
fn warning(problem: Problem?) -> Text? {
  match try problem {
    :no_name => none
    :name_taken => "Another category has that name."
    :too_many_titles(count) => "A list holds up to {max_songs} songs, and this has {count}."
    :listed_twice(title) => "“{title}” is already in this list."
    :title_taken(title, home) => "“{title}” is already in {home}."
  }
}

view Removal(index: Size, on.close) {
  fn remove(heir: Size) {
    desk.remove_category(index, heir)
    on.close()
  }

  <div class="removal">
    <small>"Or remove this category, and give its slots to:"</small>
    <div class="row">
      for heir, category in desk.current.categories key category.color {
        if heir == index { continue }
        <button
          class="small"
          aria-label="Remove, and give its slots to {category.name}"
          on.click={remove(heir)}
        >
          <span class="dot color-{category.color.name}"></span>
          {category.name}
        </button>
      }
    </div>
  </div>
}
