// What the forms for a category and a daypart have in common. The one that a form was opened on is
// its subject, which another tab may move, change, remove or replace while the form is open.
import ../rules/category { Category }
import ../rules/daypart { Daypart }
import ./form_parts { FormFooter }

pub trait Subject {
  // The number of its color or letter. A mix knows it only by this, and gives it to a newcomer once
  // it's free.
  place(self) -> Int uses nothing
  label(self) -> Text uses nothing

  // Whether a form would open with the same in its fields for both.
  fills_form_like(self, other: Self) -> Bool uses nothing
}

pub Category is Subject {
  fn place(self) -> Int { Int(@color) }
  fn label(self) -> Text { @name }
  fn fills_form_like(self, other: Category) -> Bool {
    @name == other.name and @titles == other.titles
  }
}

pub Daypart is Subject {
  fn place(self) -> Int { Int(@letter) }
  fn label(self) -> Text { @name }
  fn fills_form_like(self, other: Daypart) -> Bool { @name == other.name and @times == other.times }
}

// Follows the subject among `all` of its kind, of which a mix holds `most`. A form that adds one
// has no place.
pub helper subject<T: Subject + Equal + Copy + Owned>(all: [T], most: Size, place: Int?) {
  live holder = all.first_where(it => it.place() == place)
  var last_seen = @holder
  var has_gone = false

  // Once it has gone, a holder is a newcomer, unless it's just as that one was, as after an Undo.
  pub live found: T? = if @has_gone and @holder != @last_seen { none } else { @holder }
  pub live index = all.find_where(it => it.place() == @found?.place())
  pub live others = all.filter(it => it.place() != @found?.place())
  pub live has_room = @others.size < most
  pub live was_removed = place is not none and @found is none

  // This is a var so that it keeps its first value. If the page never saw the subject go, a
  // newcomer passes for it, so the form has to name any that differs from what it opened with.
  var opened = @found

  pub live would_replace =
    @found is some(now) and not (@opened is some(then) and now.fills_form_like(then))

  task watch {
    restart on @holder

    @has_gone = @found is none
    if not @has_gone { @last_seen = @holder }
  }
}

// The words in which the two forms' headings and warnings differ.
pub table Kind | fields: Str      | if_saved: Str {
  category     | "name or titles" | "adds it again"
  daypart      | "name or times"  | "adds it again, as a copy of the usual hour"
}

// The children are the form's fields. `fits` is whether the mix would take what's in them, and
// `why_not` is any warning about that.
pub view SubjectForm<T: Subject + Equal + Copy + Owned>(
  kind: Kind,
  own: subject<T>,
  fits: Bool,
  why_not: Text?,
  children: view(),
  buttons: view(),
  on.save,
  on.cancel,
) {
  <form on.submit={on.save()}>
    <h2>
      if own.found is none { "Add a {kind.name}" } else { "Edit {kind.name}" }
    </h2>
    children()
    if why_not is some(why) { <p class="alert danger" role="alert">{why}</p> }
    if not own.has_room {
      <p class="alert danger" role="alert">"The mix has no room for another {kind.name}."</p>
    }
    if own.would_replace and own.found is some(now) {
      <p class="alert warning" role="alert">
        "Another tab has changed this {kind.name}'s {kind.fields}, or put a new one in its place. "
        "Saving replaces “{now.label()}”, and removing takes “{now.label()}” away."
      </p>
    } else if own.was_removed {
      <p class="alert warning" role="alert">
        "Another tab has removed this {kind.name}. Saving {kind.if_saved}."
      </p>
    }
    <FormFooter
      can_save={fits and own.has_room}
      would_replace={own.would_replace}
      on.cancel={on.cancel()}
    >
      buttons()
    </FormFooter>
  </form>
}
