import icons { Icon }
import widgets/tooltips
import ./views/hour_log { HourLog }
import ./views/listeners { Listeners }
import ./views/mixer { Mixer }
import ./views/week { Week }

view Page() {
  <div class="studio">
    <aside class="console dark">
      <h1><Icon name={icons.radio_tower}/>"Radio Rotation Shares"</h1>
      <Mixer/>
    </aside>
    <main>
      <Week/>
      <Listeners/>
      <HourLog/>
    </main>
    <tooltips.Tooltips/>
  </div>
}
