// The controls for the mix: the hour, and a strip for each category.
import icons { Icon }
import widgets/toasts
import ../rules/category { Category, Color }
import ../rules/daypart { Letter, usual_name }
import ../rules/rotation { ListSize }
import ../state/desk
import ../words
import ./category_dialog { CategoryDialog }
import ./record { Record }
import ./trade_menu { HourStepper, ShareStepper }

pub view Mixer() {
  var is_adding = false

  // The form isn't in its strip, so that it keeps what's typed if another tab removes the category.
  var edited: Color? = none

  <section class="mixer" aria-label="The hour">
    <header>
      <h2>"The hour"</h2>
      <HourStepper/>
    </header>
    if not desk.current.dayparts.is_empty() { <ClockPicker/> }
    <Record/>
    <ul>
      for category in desk.current.categories key category.color {
        <Strip category={category} on.open={@edited = category.color}/>
      }
    </ul>
    if desk.current.unused_color() is not none {
      <button class="ghost" on.click={@is_adding = true}>
        <Icon name={icons.plus}/>"Add a category"
      </button>
    }
    if @is_adding {
      <CategoryDialog color={none} on.close={@is_adding = false}/>
    }
    if @edited is not none {
      <CategoryDialog color={@edited} on.close={@edited = none}/>
    }
  </section>
}

view ClockPicker() {
  live chosen: Text = desk.shown_letter?.name else "usual"
  live times = match desk.shown_daypart {
    some(index) => words.times_of(desk.current.dayparts[index].times)
    none => words.usual_times(desk.plays_usual_hour)
  }

  <label class="inline picker">
    "Clock"
    <select value={@chosen} on.change={desk.show_clock(Letter.from_name(value))}>
      <option value="usual">{usual_name}</option>
      for it in desk.current.dayparts key it.letter {
        <option value={it.letter.name}>{it.name}</option>
      }
    </select>
  </label>
  <small class="clock-times">{@times}</small>
}

view Strip(category: Category, on.open) {
  index = desk.current.categories.find_where(it => it.color == category.color) else return

  <li class="strip color-{category.color.name}" class.selected={index == desk.selected}>
    <button class="plain name" aria-pressed={index == desk.selected} on.click={desk.select(index)}>
      <span class="dot"></span>
      <span class="clipped">{category.name}</span>
    </button>
    <button
      class="icon ghost small pencil"
      aria-label="Edit {category.name}"
      data-tip="Edit its name and titles"
      on.click={on.open()}
    >
      <Icon name={icons.pencil}/>
    </button>
    <div class="setting">
      <small>"Slots"</small>
      <ShareStepper party={index} name={category.name} slots={desk.clock.shares[index]}/>
    </div>
    <div class="setting">
      <small>"Songs"</small>
      <SizeStepper
        name={category.name}
        songs={category.songs}
        on.resize={desk.resize_list(index, value)}
      />
    </div>
    <div class="setting result">
      <small>"Back every"</small>
      <strong class="turnover">{words.turnover(desk.rotations[index])}</strong>
    </div>
  </li>
}

view SizeStepper(name: Str, songs: Int, on.resize: ListSize) {
  fn resize(wanted: Int) {
    match ListSize.of(wanted) {
      some(size) => on.resize(size)
      none => toasts.show("A list has from 1 to {rotation.max_songs} songs.", kind: :warning)
    }
  }

  <div class="stepper">
    <button
      class="icon ghost small"
      aria-label="Fewer songs in {name}"
      disabled={songs == 1}
      on.click={resize(songs - 1)}
    >
      <Icon name={icons.minus}/>
    </button>
    <input
      inputmode="numeric"
      aria-label="Songs in {name}"
      value={songs}
      on.change={resize(value)}
    />
    <button
      class="icon ghost small"
      aria-label="More songs in {name}"
      disabled={songs == rotation.max_songs}
      on.click={resize(songs + 1)}
    >
      <Icon name={icons.plus}/>
    </button>
  </div>
}
