// A size for the chosen list that gives a listener fewer repeats, or why there's none.
import ../rules/diary { Diary }
import ../rules/habits { Habit }
import ../rules/listener_offers { ListenerOffer }
import ../rules/offer_rule { largest_near, smallest_near }
import ../state/desk
import ../state/lens
import ../words
import ./offer_button { OfferButton }

pub view ListenerSize(habit: Habit, heard: Diary) {
  live found = listener_offers.of(desk.current, desk.selected, habit, lens.look_back)

  // This takes the focus when the button that had it goes.
  <div class="advice" tabindex="-1">
    if @found.offer is some(offer) {
      <OfferButton songs={offer.songs} figures={figures(heard, offer)} is_for_listener={true}/>
    } else {
      <p>{why_no_size(heard.repeats(), @found.helpful)}</p>
    }
  </div>
}

fn figures(heard: Diary, offer: ListenerOffer) -> Text {
  counts = "{heard.repeats().with_commas()} → {offer.repeats.with_commas()}"
  "Their repeats: {counts} ({heard.percent_repeats()}% → {offer.percent}%)"
}

fn why_no_size(heard_again: Int, helpful: [ListenerOffer]) -> Text {
  (name, songs) = (desk.category.name, desk.category.songs)
  if heard_again == 0 {
    return "They hear no repeats, so there's no size to suggest."
  }

  if desk.rotation.turns_in_week() == 0 {
    return "The {name} list is off the air, so its size changes nothing for them."
  }

  if helpful.is_empty() {
    sizes = "from {smallest_near(songs)} to {largest_near(songs)} songs in {name}"
    return "No size {sizes} leaves them fewer than {heard_again.with_noun("repeat", "repeats")}."
  }

  costs = offer_rule.costs_of(desk.rotation, helpful.map(it => it.songs), lens.look_back)
  why: Text = if costs.is_empty() {
    "wouldn't reduce same-hour repeats"
  } else {
    "would {words.costs(costs, lens.look_back)}"
  }

  "A nearby size for {name} would help them, but isn't suggested, since it {why}."
}
