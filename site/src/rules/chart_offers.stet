// The sizes under the chart: how each nearby one would do, and which are worth changing to.
import ./mix { Mix, is_resized, resizing_changes_one_rotation }
import ./offer_rule {
  is_better, is_near, largest_near, may_be_suggested, repeats_with, smallest_near,
}
import ./repeats { LookBack }
import ./rotation { ListSize, Rotation }

const max_offers = 3

// A size that could be offered under the chart, with the same-hour repeats that it would leave.
pub data ChartOffer { key songs: ListSize, repeats: Size }

// The present size and those on either side, from the smallest up.
pub fn nearby(rotation: Rotation, look_back: LookBack) -> List<ChartOffer> {
  claim every it in result { it.repeats == repeats_with(rotation, it.songs, look_back) }
  claim every it in result { is_near(rotation, it.songs) }
  claim every songs: ListSize {
    if is_near(rotation, songs) {
      any it in result { it.songs == songs }
    }
  }

  var found = List<ChartOffer>()
  for songs in smallest_near(rotation.songs)..=largest_near(rotation.songs) {
    found.push(ChartOffer { songs, repeats: repeats_with(rotation, songs, look_back) })
  }

  found
}

// The sizes to offer. Those with the fewest repeats come first, and then the smallest changes.
pub fn of(rotation: Rotation, look_back: LookBack) -> List<ChartOffer> {
  claim every offer in result {
    is_near(rotation, offer.songs)
      and may_be_suggested(rotation, offer.songs, look_back)
      and offer.repeats == repeats.count(Rotation { ..rotation, songs: offer.songs }, look_back)
  }

  claim every songs: ListSize {
    if is_near(rotation, songs) and may_be_suggested(rotation, songs, look_back) {
      not result.is_empty()
    }
  }

  var better = nearby(rotation, look_back).filter(it => is_better(rotation, it.songs, look_back))
  better.sort_by(it => (it.repeats, (it.songs - rotation.songs).abs()))
  better.truncate(max_offers)
  better
}

// Taking an offer lowers the whole week's total by just what it promised.
pub proof fn offer_lowers_the_total(
  before: Mix,
  after: Mix,
  index: Size,
  offer: ChartOffer,
  look_back: LookBack,
) {
  require index < before.categories.size and of(before.rotation(index), look_back).has(offer)
  require is_resized(before, after, index, offer.songs)

  spec cleared = repeats.count(before.rotation(index), look_back) - offer.repeats
  claim cleared > 0
    and repeats.total(after, look_back) == repeats.total(before, look_back) - cleared

  // Only this list's rotation changes, so the total falls with its count.
  resizing_changes_one_rotation(before, after, index, offer.songs)
}
