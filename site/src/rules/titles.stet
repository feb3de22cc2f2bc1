// Songs' titles. A list that has none gets made-up ones, since a repeat is easier to spot by name
// than by number.
import unicode
import ./mix { Category, Color }

const first_words = words_of("""
  Paper Neon Midnight Golden Electric Velvet Lonely Summer Silver Wild Broken Little Northern
  Crystal Restless Sweet Hollow Cherry Faded Lucky Slow Secret Borrowed Distant Burning Quiet
  Plastic Endless Winter Honey Crooked Indigo Reckless Last Satin Dizzy Copper Tender Static
  Runaway Sugar
  """)

const last_words = words_of("""
  Satellites Hearts Highway Rain Avenue Daydream Thunder Motel Letters River Parade Skyline
  Echoes Fever Roses Harbor Promise Mirrors Weekend Lightning Carousel Shadows Telephone Ocean
  Stranger Fireworks Goodbye Horizon Lullaby Jukebox Diamonds Moon Alibi Streets Sparrow Tides
  Cinema Halo Postcards Engine Waltz
  """)

fn words_of(text: Str) -> List<Text> {
  text.replace("\n", " ").split(' ').list().map(word => "{word}")
}

pub fn of(category: Category, song: Size) -> Text {
  if category.titles.is_empty() { return made_up(category.color, song) }
  category.titles.get(song) else "{category.name} #{song + 1}"
}

// A title goes by the category's color, so it stays put as the mix changes. Once every pair of
// words has been used, the pairs come again with a number.
fn made_up(color: Color, song: Size) -> Text {
  serial = song * Color.all.size + Int(color)
  first = serial % first_words.size
  last = (serial / first_words.size + first * 12) % last_words.size
  part = serial / (first_words.size * last_words.size) + 1
  title = "{first_words[first]} {last_words[last]}"
  if part == 1 { title } else { "{title}, Pt. {part}" }
}

// Reads a title from each line that isn't blank.
pub fn parse(text: Str) -> List<Text> {
  text.lines().map(line => "{unicode.trim(line)}").filter(title => not title.is_empty())
}

test "no two songs in a mix are given the same title" {
  var seen = Set<Text>()
  for color in Color.all {
    category = Category { name: "Any", color, slots: 1, songs: 999 }
    for song in 0..category.songs { seen.add(of(category, song)) }
  }

  expect seen.size == 6 * 999
}
