import ./samples
import ./titles

test "a mix reads back from its link" {
  var shared = samples.first_mix()
  shared.relabel(0, "Éxitos", ["¿Y ahora?", "#9 Dream"])
  expect parse(write(shared)) == shared
}

// The link to a mix that was written by hand, with these members for its second category.
fn forged(members: Str, slots: Int = 3) -> Text {
  first = `{"color":"blue","slots":2,"songs":9,"name":"Café","titles":["So What"]}`
  second = `{"color":"pink","slots":1,"songs":9,` + members + `}`
  text = `{"slots":` + "{slots}" + `,"categories":[` + "{first},{second}" + `]}`
  "mix={codec.base64_url(text)}"
}

test "a link is refused if a category has no name, or another's" {
  expect parse(forged(`"name":"Cafe"`))?.categories.size == 2
  name = each("", " ", "\u{a0}", "Café", " CAFÉ ", "Cafe\u{301}")
  expect parse(forged(`"name":` + json.encode(name))) is none
}

test "a link is refused if it has a title twice, or doesn't fill its hour" {
  expect parse(forged(`"name":"Soul","titles":["A","B"]`)) is not none
  expect parse(forged(`"name":"Soul","titles":["A","a","B"]`)) is none
  expect parse(forged(`"name":"Soul","titles":["A","so what"]`)) is none
  expect parse(forged(`"name":"Soul"`, slots: 4)) is none
}

test "a link is refused if it has a blank title" {
  expect parse(forged(`"name":"Soul","titles":["A","","B"]`)) is none
}

table Piece | text: Str {
  letter    | "A"
  accented  | "é"
  space     | " "
  line_feed | "\n"
  carriage  | "\r"
  hidden    | "\u{200b}"
  mark      | "\u{feff}"
}

type Pieces = List<Piece> where it.size <= 4
type FewTitles = List<Pieces> where it.size <= 3

test "any titles that a link brings come back from the form as they were" (drawn: FewTitles) {
  sent = drawn.map(pieces => pieces.map(piece => "{piece.text}").join(""))
  shared = parse(forged(`"name":"Soul","titles":` + json.encode(sent))) else return
  listed = shared.categories[1].titles
  expect listed.size == sent.size and titles.parse(listed.join("\n")) == listed
}
