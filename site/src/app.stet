import icons { Icon }
import widgets/dialog
import widgets/shortcuts { Command }
import widgets/toasts
import widgets/tooltips
import ./state/desk
import ./views/comparison { Comparison }
import ./views/dayparts { Dayparts }
import ./views/hour_log { HourLog }
import ./views/listeners { Listeners }
import ./views/mixer { Mixer }
import ./views/toolbar { Toolbar }
import ./views/week { Week }

type Shortcut = undo | redo

const commands = [
  Command { id: Shortcut.undo, label: "Undo", keys: "mod+z" },
  Command { id: Shortcut.redo, label: "Redo", keys: "mod+shift+z" },
]

fn run(shortcut: Shortcut) {
  match shortcut {
    :undo => desk.step_back()
    :redo => desk.step_forward()
  }
}

view Page() {
  var keys = shortcuts.Listener()

  <div
    class="studio"
    on.keydown={if @keys.press(event, commands) is some(shortcut) { run(shortcut) }}
  >
    <aside class="console dark">
      <h1><Icon name={icons.radio_tower}/>"Radio Rotation Shares"</h1>
      <Mixer/>
    </aside>
    <main>
      <Toolbar/>
      <Week/>
      <Dayparts/>
      <Listeners/>
      <Comparison/>
      <HourLog/>
    </main>
    <dialog.ConfirmDialog/>
    <toasts.ToastList/>
    <tooltips.Tooltips/>
  </div>
}
