// The rule for any size that's offered, whether it's under the chart or for a listener.
import ./airplay { stuck_songs }
import ./repeats { LookBack }
import ./rotation { ListSize, Rotation, max_songs }

// A size is nearby if it adds or drops no more than this many songs.
pub const reach = 5

pub spec fn is_near(rotation: Rotation, songs: ListSize) -> Bool {
  -5 <= songs - rotation.songs <= 5
}

pub fn smallest_near(songs: ListSize) -> ListSize { max(1, songs - reach) }
pub fn largest_near(songs: ListSize) -> ListSize { min(max_songs, songs + reach) }

// A size mustn't mend the count that's showing at the cost of the one that isn't, or of the songs
// that are stuck at one hour all week. This checks the code below, so it uses none of it.
pub spec fn may_be_suggested(rotation: Rotation, songs: ListSize, look_back: LookBack) -> Bool {
  resized = Rotation { ..rotation, songs }
  repeats.count(resized, look_back) < repeats.count(rotation, look_back)
    and stuck_songs(resized) <= stuck_songs(rotation)
    and every way: LookBack { repeats.count(resized, way) <= repeats.count(rotation, way) }
}

pub fn repeats_with(rotation: Rotation, songs: ListSize, look_back: LookBack) -> Size {
  repeats.count(Rotation { ..rotation, songs }, look_back)
}

// What bars a size, though it lowers the count that's showing.
pub type Cost = raises_other_count | sticks_more_songs

fn has_cost(rotation: Rotation, songs: ListSize, look_back: LookBack, cost: Cost) -> Bool {
  other = look_back.other()
  match cost {
    :raises_other_count => repeats_with(rotation, songs, other) > repeats.count(rotation, other)
    :sticks_more_songs => stuck_songs(Rotation { ..rotation, songs }) > stuck_songs(rotation)
  }
}

pub fn is_better(rotation: Rotation, songs: ListSize, look_back: LookBack) -> Bool {
  claim result == may_be_suggested(rotation, songs, look_back)

  repeats_with(rotation, songs, look_back) < repeats.count(rotation, look_back)
    and not Cost.all.any(cost => has_cost(rotation, songs, look_back, cost))
}

// Says why none of these sizes is offered. It's empty if none even lowers the count that's showing,
// and otherwise has the costs of those that do.
pub fn costs_of(rotation: Rotation, sizes: [ListSize], look_back: LookBack) -> List<Cost> {
  count = repeats.count(rotation, look_back)
  lower = sizes.filter(songs => repeats_with(rotation, songs, look_back) < count)
  Cost.all.filter(cost => lower.any(songs => has_cost(rotation, songs, look_back, cost)))
}
