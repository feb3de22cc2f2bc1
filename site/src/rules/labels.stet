// A category's labels are its name and the titles that were typed for it. A scheduler knows
// categories and songs only by these, so no two in a mix may read the same.
import unicode { name_key }
import ./category { Category }
import ./rotation { max_songs }

// A name or title as a reader sees it, with one plain space between its words. Any that comes from
// a form or a link goes through this first, or two that look the same would count as different.
pub fn tidy(typed: Str) -> Text {
  var shown = ""
  for char in typed.chars {
    if not is_stray(char) { shown.push_char(char) }
  }

  unicode.words(shown).join(" ")
}

// Joiners, variation selectors and tags don't show either, but they shape letters and emoji.
fn is_stray(char: Char) -> Bool {
  unicode.is_default_ignorable(char)
    and char is not ('\u{200c}' | '\u{200d}' | '\u{180b}'..='\u{180f}' | '\u{fe00}'..='\u{fe0f}'
      | '\u{e0020}'..='\u{e01ef}')
}

// Whether a category could have these labels beside the others. Two texts read the same if they
// differ only in case, in the spaces at their ends, or in how an accent was typed.
pub spec fn fit(name: Str, titles: [Text], others: [Category]) -> Bool {
  are_sound(name, titles) and every other in others { fit_beside(name, titles, other) }
}

pub spec fn all_fit(categories: [Category]) -> Bool {
  every index, it in categories {
    are_sound(it.name, it.titles)
      and every at, other in categories { at == index or fit_beside(it.name, it.titles, other) }
  }
}

spec fn are_sound(name: Str, titles: [Text]) -> Bool {
  not unicode.trim(name).is_empty() and titles.size <= 999 and has_no_double(titles)
}

spec fn fit_beside(name: Str, titles: [Text], other: Category) -> Bool {
  name_key(name) != name_key(other.name) and are_apart(titles, other.titles)
}

pub spec fn has_no_double(titles: [Text]) -> Bool {
  every at, title in titles {
    every earlier in 0..at { name_key(titles[earlier]) != name_key(title) }
  }
}

pub spec fn are_apart(titles: [Text], others: [Text]) -> Bool {
  every title in titles {
    every other in others { name_key(title) != name_key(other) }
  }
}

pub type Problem =
  | no_name
  | name_taken
  | too_many_titles(count: Size)
  | listed_twice(title: Text)
  | title_taken(title: Text, home: Text)

// Says why a category can't have these labels. A song that was listed twice would return early, and
// one that was in two categories would be counted as two songs.
pub fn problem(name: Str, titles: [Text], others: [Category]) -> Problem? {
  claim (result is none) == fit(name, titles, others)

  if others.any(other => name_key(other.name) == name_key(name)) { return :name_taken }
  if titles.size > max_songs { return :too_many_titles(titles.size) }

  homes = homes_of(others)
  var listed = Set<Text>()
  for title in titles {
    key = name_key(title)
    if homes.get(key) is some(home) { return :title_taken(title, home) }
    if not listed.add(key) { return :listed_twice(title) }
  }

  if unicode.trim(name).is_empty() { :no_name } else { none }
}

// For the key of each typed title, the name of its category.
fn homes_of(categories: [Category]) -> Map<Text, Text> {
  claim every key: Text {
    result.has(key) == any category in categories {
      any title in category.titles { name_key(title) == key }
    }
  }

  var homes = Map<Text, Text>()
  for category in categories {
    for title in category.titles { homes[name_key(title)] = category.name }
  }

  homes
}

pub fn have_problem(categories: [Category]) -> Bool {
  claim result == not all_fit(categories)

  for at, it in categories {
    if problem(it.name, it.titles, categories[..at]) is not none { return true }
  }

  false
}

pub fn mended_name(name: Str, edit taken: Set<Text>) -> Text {
  unique(if unicode.trim(name).is_empty() { "Unnamed" } else { name }, edit taken)
}

// Returns a label whose key wasn't taken, and takes it. That's the one that's wanted if it's free,
// and otherwise has a number, as in "Hits (2)".
pub fn unique(wanted: Str, edit taken: Set<Text>) -> Text {
  claim not (old taken).has(name_key(result))
  claim every key: Text {
    taken.has(key) == ((old taken).has(key) or key == name_key(result))
  }

  var label: Text = wanted, number = 1
  while not taken.add(name_key(label)) {
    number += 1
    label = "{wanted} ({number})"
  }

  label
}
