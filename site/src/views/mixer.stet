// The controls for the mix: the hour, and a strip for each category.
import icons { Icon }
import ../rules/mix { Category }
import ../rules/rotation { ListSize }
import ../state/desk
import ../words
import ./record { Record }
import ./trade_menu { HourStepper, ShareStepper }

pub view Mixer() {
  <section class="mixer" aria-label="The hour">
    <header>
      <h2>"The hour"</h2>
      <HourStepper/>
    </header>
    <Record/>
    <ul>
      for index, category in desk.current.categories key index {
        <Strip index={index} category={category}/>
      }
    </ul>
  </section>
}

view Strip(index: Size, category: Category) {
  <li class="strip color-{category.color.name}" class.selected={index == desk.selected}>
    <button class="plain name" aria-pressed={index == desk.selected} on.click={desk.select(index)}>
      <span class="dot"></span>
      <span class="clipped">{category.name}</span>
    </button>
    <div class="setting">
      <small>"Slots"</small>
      <ShareStepper party={index} name={category.name} slots={category.slots}/>
    </div>
    <div class="setting">
      <small>"Songs"</small>
      <SizeStepper
        name={category.name}
        songs={category.songs}
        on.resize={desk.resize_list(index, value)}
      />
    </div>
    <div class="setting result">
      <small>"Back every"</small>
      <strong class="turnover">{words.turnover(category.rotation())}</strong>
    </div>
  </li>
}

view SizeStepper(name: Str, songs: ListSize, on.resize: ListSize) {
  fn step(amount: Int) {
    if ListSize.of(songs + amount) is some(size) { on.resize(size) }
  }

  <div class="stepper">
    <button
      class="icon ghost small"
      aria-label="Fewer songs in {name}"
      disabled={songs == 1}
      on.click={step(-1)}
    >
      <Icon name={icons.minus}/>
    </button>
    <input
      inputmode="numeric"
      aria-label="Songs in {name}"
      value={songs}
      on.change={on.resize(value)}
    />
    <button
      class="icon ghost small"
      aria-label="More songs in {name}"
      disabled={songs == rotation.max_songs}
      on.click={step(1)}
    >
      <Icon name={icons.plus}/>
    </button>
  </div>
}
