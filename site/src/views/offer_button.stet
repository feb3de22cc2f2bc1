// The button for a suggested size, which takes only the offer that it showed as the press began.
import ../rules/category { Color }
import ../rules/rotation { ListSize, Rotation }
import ../state/desk
import ../words

// All that a button promises, and for which list.
type ShownOffer { color: Color, name: Text, songs: ListSize, figures: Text, turnover: Text }

// Offers a size for the chosen list. `figures` says what that would leave.
pub view OfferButton(songs: ListSize, figures: Str, is_for_listener: Bool = false) {
  live offer = ShownOffer {
    color: desk.category.color,
    name: desk.category.name,
    songs,
    figures,
    turnover: words.turnover(Rotation { ..desk.rotation, songs }),
  }

  // The offer can change before the click comes, since a press enters any size that's been typed,
  // and another tab may change the mix.
  var pressed: ShownOffer? = none

  fn finish_press(is_by_pointer: Bool) {
    // A screen reader can click without pressing anything.
    is_as_shown = if @pressed is some(shown) { shown == @offer } else { not is_by_pointer }
    @pressed = none
    if is_as_shown { desk.resize_list(desk.selected, @offer.songs) }
  }

  <button
    class="plain"
    class.offer={not is_for_listener}
    class.for-listener={is_for_listener}
    on.pointerdown={@pressed = @offer}
    on.keydown={if event.key is (" " | "Enter") and not event.repeat { @pressed = @offer }}
    on.click={finish_press(event.click_count > 0)}
  >
    <strong>
      "Use {@offer.songs.with_noun("song", "songs")}"
      if is_for_listener { " in {@offer.name}" }
    </strong>
    <span>{@offer.figures}</span>
    <small>"Back every {@offer.turnover}"</small>
  </button>
}
