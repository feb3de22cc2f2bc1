// The sizes under the chart: how each nearby one would do, and which are worth changing to.
import ./airplay { stuck_songs }
import ./mix { Category, Mix }
import ./repeats { LookBack }
import ./rotation { ListSize, Rotation, max_songs }

// A size is nearby if it adds or drops no more than this many songs.
pub const reach = 5
const max_offers = 3

// A size that could be offered under the chart, with the same-hour repeats that it would leave.
pub data ChartOffer { key songs: ListSize, repeats: Size }

fn repeats_with(rotation: Rotation, songs: ListSize, look_back: LookBack) -> Size {
  repeats.count(Rotation { ..rotation, songs }, look_back)
}

pub fn smallest_near(songs: ListSize) -> ListSize { max(1, songs - reach) }
pub fn largest_near(songs: ListSize) -> ListSize { min(max_songs, songs + reach) }

// The present size and those on either side, from the smallest up.
pub fn nearby(rotation: Rotation, look_back: LookBack) -> List<ChartOffer> {
  claim every it in result { it.repeats == repeats_with(rotation, it.songs, look_back) }
  claim every it in result { is_near(rotation, it.songs) }
  claim every songs: ListSize {
    if is_near(rotation, songs) {
      any it in result { it.songs == songs }
    }
  }

  var found = List<ChartOffer>()
  for songs in smallest_near(rotation.songs)..=largest_near(rotation.songs) {
    found.push(ChartOffer { songs, repeats: repeats_with(rotation, songs, look_back) })
  }

  found
}

pub spec fn is_near(rotation: Rotation, songs: ListSize) -> Bool {
  -5 <= songs - rotation.songs <= 5
}

// A size mustn't mend the count that's showing at the cost of the one that isn't, or of the songs
// that are stuck at one hour all week.
pub fn is_better(rotation: Rotation, songs: ListSize, look_back: LookBack) -> Bool {
  repeats_with(rotation, songs, look_back) < repeats.count(rotation, look_back)
    and LookBack.all.all(way => repeats_with(rotation, songs, way) <= repeats.count(rotation, way))
    and stuck_songs(Rotation { ..rotation, songs }) <= stuck_songs(rotation)
}

// The sizes to offer. Those with the fewest repeats come first, and then the smallest changes.
pub fn of(rotation: Rotation, look_back: LookBack) -> List<ChartOffer> {
  claim every offer in result {
    resized = Rotation { ..rotation, songs: offer.songs }
    offer.repeats == repeats.count(resized, look_back)
      and offer.repeats < repeats.count(rotation, look_back)
      and every way: LookBack { repeats.count(resized, way) <= repeats.count(rotation, way) }
  }

  // Taking an offer never leaves more songs at the same hour every day.
  claim every offer in result {
    stuck_songs(Rotation { ..rotation, songs: offer.songs }) <= stuck_songs(rotation)
  }

  claim every offer in result { is_near(rotation, offer.songs) }
  claim every songs: ListSize {
    resized = Rotation { ..rotation, songs }
    lowers = repeats.count(resized, look_back) < repeats.count(rotation, look_back)
    raises = any way: LookBack { repeats.count(resized, way) > repeats.count(rotation, way) }
    sticks = stuck_songs(resized) > stuck_songs(rotation)
    if is_near(rotation, songs) and lowers and not raises and not sticks { not result.is_empty() }
  }

  var better = nearby(rotation, look_back).filter(it => is_better(rotation, it.songs, look_back))
  better.sort_by(it => (it.repeats, (it.songs - rotation.songs).abs()))
  better.truncate(max_offers)
  better
}

// Taking an offer lowers the whole week's total by just what it promised. `after` is what
// `Mix.resize_list` claims to leave.
pub proof fn offer_lowers_the_total(
  before: Mix,
  after: Mix,
  index: Size,
  offer: ChartOffer,
  look_back: LookBack,
) {
  require index < before.categories.size

  spec category = before.categories[index]

  require of(before.rotation(index), look_back).has(offer)
  require after.categories
    == before.categories.with_item_at(index, Category { ..category, songs: offer.songs })
  require mix.has_same_clocks(before, after)

  spec cleared = repeats.count(before.rotation(index), look_back) - offer.repeats
  claim cleared > 0
    and repeats.total(after, look_back) == repeats.total(before, look_back) - cleared

  spec resized = Rotation { ..before.rotation(index), songs: offer.songs }
  prove every at in 0..before.categories.size {
    after.rotation(at).pace == before.rotation(at).pace
  } by {
    mix.pace_is_kept(before, after, at)
  }

  prove after.rotations() == before.rotations().with_item_at(index, resized)
}
