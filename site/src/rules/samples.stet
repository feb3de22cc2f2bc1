// Mixes to start from.
import ./category { Category }
import ./clock { Clock }
import ./mix { Mix }
import ./rotation { ListSize, Share }
import ./shelf { Saved, Shelf }

// Each pair is a category's slots and the size of its list.
pub fn three_way(
  hits: (Share, ListSize),
  new_songs: (Share, ListSize),
  oldies: (Share, ListSize),
) -> Mix {
  categories: List<Category> = [
    Category { name: "Hits", color: :violet, songs: hits.1 },
    Category { name: "New songs", color: :teal, songs: new_songs.1 },
    Category { name: "Oldies", color: :gold, songs: oldies.1 },
  ]
  usual = Clock.from([hits.0, new_songs.0, oldies.0]) else panic("the slots don't make an hour")
  Mix.from(categories, usual) else panic("the categories clash")
}

// Twenty hits in five slots fit a day exactly, so a first visit has something to find and mend.
pub fn first_mix() -> Mix { three_way((5, 20), (3, 25), (4, 220)) }

// These give a first visit something to compare with.
pub fn first_shelf() -> Shelf {
  Shelf {
    mixes: [
      Saved { name: "Top 40", mix: three_way((7, 23), (3, 17), (2, 110)) },
      Saved { name: "New music", mix: three_way((3, 23), (6, 57), (3, 170)) },
      Saved { name: "Classics", mix: three_way((3, 19), (1, 11), (8, 450)) },
    ],
  }
}
