// What the page is for, and the buttons that act on the whole mix.
import icons { Icon }
import ../state/desk
import ../state/sharing
import ./save_dialog { SaveDialog }

pub view Toolbar() {
  var is_saving = false

  <header class="row toolbar">
    <p>"Trade slots and resize the lists, and see what a week of your station sounds like."</p>
    <div class="row">
      <button
        class="icon ghost"
        aria-label="Undo"
        data-tip="Undo"
        disabled={not desk.can_undo}
        on.click={desk.step_back()}
      >
        <Icon name={icons.undo_2}/>
      </button>
      <button
        class="icon ghost"
        aria-label="Redo"
        data-tip="Redo"
        disabled={not desk.can_redo}
        on.click={desk.step_forward()}
      >
        <Icon name={icons.redo_2}/>
      </button>
      <button class="ghost" on.click={sharing.copy_link()}>
        <Icon name={icons.link}/>"Copy link"
      </button>
      <button class="primary" on.click={@is_saving = true}>
        <Icon name={icons.bookmark_plus}/>"Save mix"
      </button>
    </div>
  </header>
  if @is_saving { <SaveDialog on.close={@is_saving = false}/> }
}
