import icons { Icon }
import ./views/mixer { Mixer }

view Page() {
  <div class="studio">
    <aside class="console dark">
      <h1><Icon name={icons.radio_tower}/>"Radio Rotation Shares"</h1>
      <Mixer/>
    </aside>
    <main></main>
  </div>
}
