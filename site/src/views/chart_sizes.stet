// How the nearby list sizes would do, and buttons for those that would do better.
import ../rules/chart_offers { ChartOffer }
import ../rules/offer_rule
import ../rules/repeats
import ../rules/rotation { Rotation }
import ../state/lens
import ../words
import ./offer_button { OfferButton }

pub view ChartSizes(rotation: Rotation) {
  live count = repeats.count(rotation, lens.look_back)
  live nearby = chart_offers.nearby(rotation, lens.look_back)
  live offers = chart_offers.of(rotation, lens.look_back)

  <div class="sizes">
    <div>
      <h3>"Same-hour repeats by list size"</h3>
      <NearbyBars nearby={@nearby} present={rotation.songs}/>
    </div>
    // This takes the focus when the offer that had it goes.
    <div tabindex="-1">
      <h3>"Suggested sizes"</h3>
      <div class="offers">
        for offer in @offers {
          figures = "Repeats: {@count.with_commas()} → {offer.repeats.with_commas()}"
          <OfferButton songs={offer.songs} figures={figures}/>
        }
        if @offers.is_empty() {
          <p class="no-offer">{why_no_offer(rotation, @count, @nearby)}</p>
        }
      </div>
    </div>
  </div>
}

fn why_no_offer(rotation: Rotation, count: Int, nearby: [ChartOffer]) -> Text {
  if count == 0 {
    return "This list has no same-hour repeats, so there's nothing to suggest."
  }

  costs = offer_rule.costs_of(rotation, nearby.map(it => it.songs), lens.look_back)
  if costs.is_empty() {
    return "No size within {offer_rule.reach} songs does better. Try trading a slot, or a much longer list."
  }

  "The sizes that lower this count would {words.costs(costs, lens.look_back)}."
}

view NearbyBars(nearby: [ChartOffer], present: Int) {
  live tallest = max(1, nearby.map(it => it.repeats).max() else 0)

  <ol class="bars">
    for it in nearby {
      <li class.current={it.songs == present} class.clear={it.repeats == 0}>
        <span class="songs">"{it.songs}"</span>
        <span class="sr-only">" songs, repeats: "</span>
        <span class="column" style.--fill={F64(it.repeats) / F64(@tallest)}></span>
        <span class="count">"{it.repeats}"</span>
      </li>
    }
  </ol>
}
