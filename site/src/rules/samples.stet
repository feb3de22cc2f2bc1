// Mixes to start from.
import ./mix { Category, Mix }
import ./rotation { ListSize, Share }

// Each pair is a category's slots and the size of its list.
pub fn three_way(
  hits: (Share, ListSize),
  new_songs: (Share, ListSize),
  oldies: (Share, ListSize),
) -> Mix {
  categories: List<Category> = [
    Category { name: "Hits", color: :violet, slots: hits.0, songs: hits.1 },
    Category { name: "New songs", color: :teal, slots: new_songs.0, songs: new_songs.1 },
    Category { name: "Oldies", color: :gold, slots: oldies.0, songs: oldies.1 },
  ]
  Mix.from(categories) else panic("the slots don't make an hour")
}

// Twenty hits in five slots fit a day exactly, so a first visit has something to find and mend.
pub fn first_mix() -> Mix { three_way((5, 20), (3, 25), (4, 220)) }
