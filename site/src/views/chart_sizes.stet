// How the nearby list sizes would do, and buttons for those that would do better.
import ../rules/airplay { stuck_songs }
import ../rules/repeats { LookBack }
import ../rules/rotation { Rotation }
import ../rules/chart_offers
import ../state/lens
import ./offer_button { OfferButton }

pub view ChartSizes(rotation: Rotation) {
  live count = repeats.count(rotation, lens.look_back)
  live offers = chart_offers.of(rotation, lens.look_back)

  <div class="sizes">
    <div>
      <h3>"Same-hour repeats by list size"</h3>
      <NearbyBars rotation={rotation}/>
    </div>
    // This takes the focus when the offer that had it goes.
    <div tabindex="-1">
      <h3>"Suggested sizes"</h3>
      <div class="offers">
        for offer in @offers {
          figures = "Repeats: {@count.with_commas()} → {offer.repeats.with_commas()}"
          <OfferButton class="plain offer" songs={offer.songs} figures={figures}/>
        }
        if @offers.is_empty() { <p class="no-offer">{why_no_offer(rotation, @count)}</p> }
      </div>
    </div>
  </div>
}

fn why_no_offer(rotation: Rotation, count: Int) -> Text {
  if count == 0 {
    return "This list has no same-hour repeats, so there's nothing to suggest."
  }

  lower = chart_offers.nearby(rotation, lens.look_back)
    .filter(it => it.repeats < count)
    .map(it => Rotation { ..rotation, songs: it.songs })
  if lower.is_empty() {
    return "No size within {chart_offers.reach} songs does better. Try trading a slot, or a much longer list."
  }

  "The sizes that lower this count would {costs_of(lower, rotation)}."
}

// Why these sizes aren't offered, though each lowers the count that's showing.
pub fn costs_of(lower: [Rotation], rotation: Rotation) -> Text {
  other: LookBack = if lens.look_back == :day_before { :whole_week } else { :day_before }
  var costs = List<Text>()
  if lower.any(it => repeats.count(it, other) > repeats.count(rotation, other)) {
    costs.push("put more plays in the same hour as {other.label}")
  }

  if lower.any(it => stuck_songs(it) > stuck_songs(rotation)) {
    costs.push("leave more songs at the same hour every day")
  }

  costs.join(", or ")
}

view NearbyBars(rotation: Rotation) {
  live nearby = chart_offers.nearby(rotation, lens.look_back)
  live tallest = max(1, @nearby.map(it => it.repeats).max() else 0)

  <ol class="bars">
    for it in @nearby {
      <li class.current={it.songs == rotation.songs} class.clear={it.repeats == 0}>
        <span class="songs">"{it.songs}"</span>
        <span class="sr-only">" songs, repeats: "</span>
        <span class="column" style.--fill={F64(it.repeats) / F64(@tallest)}></span>
        <span class="count">"{it.repeats}"</span>
      </li>
    }
  </ol>
}
