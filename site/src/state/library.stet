// The mixes that have been saved in this browser.
import storage
import widgets/toasts
import ../rules/samples
import ../rules/shelf { Saved }

live stored = storage.slot("saved mixes", samples.first_shelf())
pub live saved = @stored.value

pub fn save(entry: Saved) { @stored.change(it => it.put(entry)) }

pub action delete(name: Text) {
  overlap if running

  removed = @stored.change(it => it.remove(name)) else return
  if await toasts.show_with_button("Deleted “{name}”.", "Bring it back") {
    @stored.change(it => it.restore(removed))
  }
}
