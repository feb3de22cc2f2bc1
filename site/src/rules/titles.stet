// Songs' titles. A list that has none gets made-up ones, since a repeat is easier to spot by name
// than by number.
import unicode { name_key }
import ./category { Category, Color }
import ./labels { are_apart, has_no_double }
import ./log { Play }
import ./mix { Mix }

const first_words = words_of("""
  Paper Neon Midnight Golden Electric Velvet Lonely Summer Silver Wild Broken Little Northern
  Crystal Restless Sweet Hollow Cherry Faded Lucky Slow Secret Borrowed Distant Burning Quiet
  Plastic Endless Winter Honey Crooked Indigo Reckless Last Satin Dizzy Copper Tender Static
  Runaway Sugar
  """)

const last_words = words_of("""
  Satellites Hearts Highway Rain Avenue Daydream Thunder Motel Letters River Parade Skyline
  Echoes Fever Roses Harbor Promise Mirrors Weekend Lightning Carousel Shadows Telephone Ocean
  Stranger Fireworks Goodbye Horizon Lullaby Jukebox Diamonds Moon Alibi Streets Sparrow Tides
  Cinema Halo Postcards Engine Waltz
  """)

fn words_of(text: Str) -> List<Text> {
  text.replace("\n", " ").split(' ').list().map(word => "{word}")
}

// Every song has a title, which is the one that was typed for it if there is one.
spec fn are_for(category: Category, list: [Text]) -> Bool {
  list.size == category.songs and every song, title in list {
    song >= category.titles.size or title == category.titles[song]
  }
}

// No two songs read the same, whether they're on one list or on two.
pub spec fn all_differ(lists: [List<Text>]) -> Bool {
  every index, list in lists {
    has_no_double(list) and every earlier in 0..index { are_apart(lists[earlier], list) }
  }
}

spec fn are_in(keys: Set<Text>, list: [Text]) -> Bool {
  every title in list { keys.has(name_key(title)) }
}

// Returns the titles of each category's list, in playing order. Many real songs share a title with
// a made-up one, so it's the placeholder that gives way.
pub fn of(mix: Mix) -> List<List<Text>> {
  claim result.size == mix.categories.size
  claim every index, list in result { are_for(mix.categories[index], list) }
  claim all_differ(result)

  var taken = typed_keys(mix.categories), lists = List<List<Text>>()
  for index, category in mix.categories {
    invariant lists.size == index and all_differ(lists)
    invariant every it in mix.categories { are_in(taken, it.titles) }
    invariant every at, list in lists { are_for(mix.categories[at], list) and are_in(taken, list) }
    invariant every list in lists {
      every later in index..mix.categories.size { are_apart(list, mix.categories[later].titles) }
    }

    next = list_for(category, edit taken)

    // Its typed titles are new by the mix's claim, and its placeholders since they weren't taken.
    prove every list in lists { are_apart(list, next) }
    lists.push(next)
  }

  lists
}

// The rule as a scheduler reads it in the log. A title that comes again is in the same category,
// and every other title of that list has played in between.
pub proof fn no_title_returns_early(
  mix: Mix,
  plays: [Play],
  lists: [List<Text>],
  first: Size,
  again: Size,
) {
  require plays == log.of_week(mix) and lists == of(mix) and first < again < plays.size
  require name_key(lists[plays[first].category][plays[first].song])
    == name_key(lists[plays[again].category][plays[again].song])

  spec list = lists[plays[first].category]
  claim plays[again].category == plays[first].category
  claim every song, title in list {
    song == plays[first].song
      or any at in first + 1..again { lists[plays[at].category][plays[at].song] == title }
  } by {
    if song != plays[first].song { log.no_song_returns_early(mix, plays, first, again, song) }
  }
}

fn typed_keys(categories: [Category]) -> Set<Text> {
  claim every category in categories { are_in(result, category.titles) }

  var keys = Set<Text>()
  for category in categories {
    for title in category.titles { keys.add(name_key(title)) }
  }

  keys
}

// `taken` has the keys of the titles that a placeholder can't have.
fn list_for(category: Category, edit taken: Set<Text>) -> List<Text> {
  proved require has_no_double(category.titles) and are_in(taken, category.titles)
  claim are_for(category, result) and has_no_double(result)
  claim every key: Text {
    if (old taken).has(key) { taken.has(key) }
  }

  claim are_in(taken, result)
  claim every song in category.titles.size..result.size {
    not (old taken).has(name_key(result[song]))
  }

  var list = List<Text>()
  for song in 0..category.songs {
    list.push(category.titles.get(song) else labels.unique(placeholder(category, song), edit taken))
  }

  list
}

fn placeholder(category: Category, song: Size) -> Text {
  if category.titles.is_empty() {
    made_up(category.color, song)
  } else {
    "{category.name} #{song + 1}"
  }
}

// A title goes by the category's color, so it stays put as the mix changes. Once every pair of
// words has been used, the pairs come again with a number.
fn made_up(color: Color, song: Size) -> Text {
  serial = song * Color.all.size + Int(color)
  first = serial % first_words.size
  last = (serial / first_words.size + first * 12) % last_words.size
  part = serial / (first_words.size * last_words.size) + 1
  title = "{first_words[first]} {last_words[last]}"
  if part == 1 { title } else { "{title}, Pt. {part}" }
}

// Reads a title from each line that isn't blank.
pub fn parse(text: Str) -> List<Text> {
  text.lines().map(line => labels.tidy(line)).filter(title => not title.is_empty())
}
