// Asks for the name under which to save the current mix.
import widgets/dialog
import widgets/toasts
import ../rules/labels
import ../rules/shelf { Saved }
import ../state/desk
import ../state/library
import ./form_parts { FormFooter }

pub view SaveDialog(on.close) {
  var typed = ""
  live name = labels.tidy(@typed)
  live is_taken = library.saved.has(@name)

  fn save() {
    library.save(Saved { name: @name, mix: desk.current })
    toasts.show("“{@name}” is now under Compare mixes.", kind: :success)
    on.close()
  }

  <dialog.Dialog aria-label="Save this mix" on.close={on.close()}>
    <form on.submit={save()}>
      <h2>"Save this mix"</h2>
      <label>"Name" <input autofocus maxlength="40" value={edit @typed}/></label>
      if @is_taken {
        <p class="alert warning">"This will replace the saved mix with that name."</p>
      }
      <FormFooter can_save={not @name.is_empty()} would_replace={@is_taken} on.cancel={on.close()}/>
    </form>
  </dialog.Dialog>
}
