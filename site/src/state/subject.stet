// Keeps track of the category or daypart that a form was opened on. A mix knows one only by its
// color or letter, which goes to a newcomer once it's free.

// `holder` is whichever has that color or letter now.
pub helper subject<T: Equal + Copy + Owned>(holder: T?) {
  var last_seen = holder
  var has_gone = false

  // Once it has gone, a holder is a newcomer, unless it's just as that one was, as after an Undo.
  // If the page never saw it go, a newcomer passes for it, so a form has to name any that differs
  // from what it opened with.
  pub live found: T? = if @has_gone and holder != @last_seen { none } else { holder }

  task watch {
    restart on holder

    @has_gone = @found is none
    if not @has_gone { @last_seen = holder }
  }
}
