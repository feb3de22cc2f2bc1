import codec
import json
import ./link
import ./mix { Written, WrittenCategory }
import ./samples
import ./titles

// Ways to write the space between two words, which a reader can't tell apart.
table Gap    | text: Str {
  space      | " "
  doubled    | "  "
  tab        | "\t"
  no_break   | "\u{a0}"
  thin       | " \u{2009}"
  zero_width | "\u{200b} "
}

// What pasted text can have in it that doesn't show.
table Stray   | text: Str {
  nothing     | ""
  soft_hyphen | "\u{ad}"
  zero_width  | "\u{200b}"
  direction   | "\u{200e}"
  word_joiner | "\u{2060}"
}

// A reader sees only the phrase's words.
type Phrase = paper_satellites | papers_atellites | paper_satellite
type Typed { phrase: Phrase, gap: Gap, stray: Stray, is_in_capitals: Bool }

fn Typed.text(self) -> Text {
  text = "{@stray.text}{@phrase.name.replace("_", @gap.text).replace("ll", "l{@stray.text}l")}"
  if @is_in_capitals { unicode.upper(text) } else { text }
}

// What opens from a link that was made by hand, with a name and titles for each of two categories.
fn opened(first: (Text, List<Text>), second: (Text, List<Text>)) -> mix.Mix? {
  categories: List<WrittenCategory> = [
    WrittenCategory { name: first.0, color: :blue, slots: 1, songs: 9, titles: first.1 },
    WrittenCategory { name: second.0, color: :pink, slots: 1, songs: 9, titles: second.1 },
  ]
  link.parse("{link.prefix}{codec.base64_url(json.encode(Written { slots: 2, categories }))}")
}

test "two labels clash just if a reader sees the same words" (one: Typed, other: Typed) {
  is_same = one.phrase == other.phrase
  pasted = titles.parse("{one.text()}\n{other.text()}")
  expect (problem("Hits", pasted, []) is not none) == is_same
  expect (opened(("Hits", [one.text()]), ("Oldies", [other.text()])) is none) == is_same
  expect (opened((one.text(), []), (other.text(), [])) is none) == is_same
}

test "a placeholder gives way to its title, however that was typed" (typed: Typed) {
  var station = samples.first_mix()
  station.relabel(2, "Oldies", titles.parse(typed.text()))
  expect titles.of(station)[0][0]
    == if typed.phrase == :paper_satellites { "Paper Satellites (2)" } else { "Paper Satellites" }
}

test "a label with nothing to see is blank" (gap: Gap, stray: Stray) {
  unseen = "{stray.text}{gap.text}{stray.text}"
  expect titles.parse("A\n{unseen}\nB") == ["A", "B"]
  expect opened(("Hits", []), (unseen, [])) is none
}

test "tidying keeps what shapes a letter or an emoji" {
  title = each("می\u{200c}خواهم", "\u{2764}\u{fe0f}\u{200d}\u{1f525}", "Cafe\u{301}")
  expect tidy(title) == title
}
