// Edits a category's name and titles, or removes it. With no color, it adds a category.
import widgets/dialog
import ../rules/labels { Problem }
import ../rules/mix { Category, Color }
import ../rules/rotation { max_songs }
import ../rules/titles
import ../state/desk
import ../state/subject { subject }
import ../words
import ./form_parts { FormFooter }

// A category is known here by its color, since another tab may move it while the form is open.
pub view CategoryDialog(color: Color?, on.close) {
  live own = subject(desk.current.categories.first_where(it => it.color == color))
  live category = @own.found
  live index = desk.current.categories.find_where(it => it.color == @category?.color)
  live others = desk.current.categories.filter(it => it.color != @category?.color)
  var opened = @category
  var typed_name: Text = @category?.name else ""
  var lines = @category.map(it => it.titles.join("\n")) else ""
  live name = labels.tidy(@typed_name)
  live listed = titles.parse(@lines)
  live problem = labels.problem(@name, @listed, @others)
  live has_room = @others.size < Color.all.size
  live would_replace =
    @category is some(now) and (now.name != @opened?.name or now.titles != @opened?.titles)

  fn save() {
    match @index {
      some(at) => desk.relabel(at, @name, @listed)
      none => desk.add_category(@name, @listed)
    }

    on.close()
  }

  <dialog.AlertDialog aria-label="Category" on.close={on.close()}>
    <form on.submit={save()}>
      <h2>
        if @index is none { "Add a category" } else { "Edit category" }
      </h2>
      <label>"Name" <input autofocus maxlength="30" value={edit @typed_name}/></label>
      <label>
        "Titles"
        <textarea rows="6" value={edit @lines}></textarea>
        <small>
          "One to a line, in playing order. Changing the number of lines resizes the list to fit. "
          "With none, titles are made up."
        </small>
      </label>
      if @listed.size <= max_songs { <Forecast category={@category} listed={@listed}/> }
      if @problem is some(problem) and warning(problem) is some(why) {
        <p class="alert danger" role="alert">{why}</p>
      }
      if not @has_room {
        <p class="alert danger" role="alert">"The mix has no room for another category."</p>
      }
      if @would_replace and @category is some(now) {
        <p class="alert warning" role="alert">
          "Another tab has changed this category's name or titles, or put a new one in its place. "
          {words.at_stake(now.name)}
        </p>
      } else if color is not none and @category is none {
        <p class="alert warning" role="alert">
          "Another tab has removed this category. Saving adds it again."
        </p>
      }
      <FormFooter can_save={@problem is none and @has_room} would_replace={@would_replace} on.cancel={on.close()}/>
    </form>
    if @index is some(at) and not @others.is_empty() { <Removal index={at} on.close={on.close()}/> }
  </dialog.AlertDialog>
}

// What saving these titles would make of the list.
view Forecast(category: Category?, listed: [Text]) {
  live songs = mix.size_after(category, listed)

  <div class="forecast" role="status">
    <p>
      if category is some(it) and it.songs != @songs {
        "The list will go from {it.songs.with_noun("song", "songs")} to {@songs}."
      } else {
        "The list will have {@songs.with_noun("song", "songs")}."
      }
    </p>
    if listed.size > @songs {
      <p class="alert warning">{past_the_end(listed[@songs..])}</p>
    }
  </div>
}

fn past_the_end(unplayed: [Text]) -> Text {
  match unplayed {
    [only] => "1 title is past the list's end, and won't play: “{only}”."
    else => "{unplayed.size} titles are past the list's end, and won't play. The first is “{unplayed[0]}”."
  }
}

// A new form has no name yet, which isn't worth a warning.
fn warning(problem: Problem) -> Text? {
  match problem {
    :no_name => none
    :name_taken => "Another category has that name."
    :too_many_titles(count) => "A list holds up to {max_songs} songs, and this has {count}."
    :listed_twice(title) => "“{title}” is already in this list."
    :title_taken(title, home) => "“{title}” is already in {home}."
  }
}

view Removal(index: Size, on.close) {
  fn remove(heir: Size) {
    desk.remove_category(index, heir)
    on.close()
  }

  <div class="removal">
    <small>"Or remove this category, and give its slots to:"</small>
    <div class="row">
      for heir, category in desk.current.categories key category.color {
        if heir == index { continue }
        <button
          class="small"
          aria-label="Remove, and give its slots to {category.name}"
          on.click={remove(heir)}
        >
          <span class="dot color-{category.color.name}"></span>
          {category.name}
        </button>
      }
    </div>
  </div>
}
