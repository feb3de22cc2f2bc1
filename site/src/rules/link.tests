import ./examples { morning_drive, on, with_daypart }
import ./samples
import ./titles

test "a mix reads back from its link" {
  var shared = samples.first_mix()
  shared.relabel(0, "Éxitos", ["¿Y ahora?", "#9 Dream"])
  expect parse(write(shared)) == shared
}

// The link to a mix that was written by hand, with these members for its second category.
fn forged(members: Str, slots: Int = 3) -> Text {
  first = `{"color":"blue","slots":2,"songs":9,"name":"Café","titles":["So What"]}`
  second = `{"color":"pink","slots":1,"songs":9,` + members + `}`
  text = `{"slots":` + "{slots}" + `,"categories":[` + "{first},{second}" + `]}`
  "mix={codec.base64_url(text)}"
}

test "a link is refused if a category has no name, or another's" {
  expect parse(forged(`"name":"Cafe"`))?.categories.size == 2
  name = each("", " ", "\u{a0}", "Café", " CAFÉ ", "Cafe\u{301}")
  expect parse(forged(`"name":` + json.encode(name))) is none
}

test "a link is refused if it has a title twice, or doesn't fill its hour" {
  expect parse(forged(`"name":"Soul","titles":["A","B"]`)) is not none
  expect parse(forged(`"name":"Soul","titles":["A","a","B"]`)) is none
  expect parse(forged(`"name":"Soul","titles":["A","so what"]`)) is none
  expect parse(forged(`"name":"Soul"`, slots: 4)) is none
}

test "a link is refused if it has a blank title" {
  expect parse(forged(`"name":"Soul","titles":["A","","B"]`)) is none
}

table Piece | text: Str {
  letter    | "A"
  accented  | "é"
  space     | " "
  line_feed | "\n"
  carriage  | "\r"
  hidden    | "\u{200b}"
  mark      | "\u{feff}"
}

type Pieces = List<Piece> where it.size <= 4
type FewTitles = List<Pieces> where it.size <= 3

test "any titles that a link brings come back from the form as they were" (drawn: FewTitles) {
  sent = drawn.map(pieces => pieces.map(piece => "{piece.text}").join(""))
  shared = parse(forged(`"name":"Soul","titles":` + json.encode(sent))) else return
  listed = shared.categories[1].titles
  expect listed.size == sent.size and titles.parse(listed.join("\n")) == listed
}

fn two_dayparts() -> Mix {
  with_daypart(morning_drive(), "Late show", on([6], 23, 2), [1, 1, 9])
}

// What opens from the link to that mix, once some of its text has been replaced.
fn tampered(text: Str, replacement: Str) -> Mix? {
  written = json.encode(two_dayparts())
  expect written.contains(text)
  parse("mix={codec.base64_url(written.replace(text, replacement))}")
}

test "a link carries the dayparts, and their names are tidied" {
  expect parse(write(two_dayparts())) == two_dayparts()
  expect tampered("Late show", " Late\u{a0} sh\u{ad}ow") == two_dayparts()
}

test "a link is refused if its dayparts break a rule" {
  (text, replacement) = each(
    ("Late show", "\u{200b}"),
    ("Late show", "morning  DRIVE"),
    ("Late show", "usual  hour"),
    (`"letter":"b"`, `"letter":"a"`),
    (`"letter":"b"`, `"letter":"g"`),
    ("false,false,true]", "false,false,false]"),
    ("false,false,true]", "false,true]"),
    (`"to":2`, `"to":7`),
    (`"to":2`, `"to":24`),
    (`"from":23`, `"from":22.5`),
    ("[1,1,9]", "[1,1,8]"),
    ("[1,1,9]", "[2,9]"),
    ("[1,1,9]", "[1,1,9,0]"),
    ("[1,1,9]", "[3,-1,9]"),
    (`11,"shares":[1,1,9]`, `0,"shares":[0,0,0]`),
    (`11,"shares":[1,1,9]`, `21,"shares":[6,6,9]`),
  )
  expect tampered(text, replacement) is none
}

test "a link that was copied before there were dayparts opens with none" {
  copied = "mix=eyJzbG90cyI6OSwiY2F0ZWdvcmllcyI6W3sibmFtZSI6IkhpdHMiLCJjb2xvciI6InZpb2xldCIsInNsb3RzIjo3LCJzb25ncyI6MjMsInRpdGxlcyI6W119LHsibmFtZSI6Ik5ldyBzb25ncyIsImNvbG9yIjoidGVhbCIsInNsb3RzIjowLCJzb25ncyI6MTcsInRpdGxlcyI6W119LHsibmFtZSI6Ik9sZGllcyIsImNvbG9yIjoiZ29sZCIsInNsb3RzIjoyLCJzb25ncyI6MTEwLCJ0aXRsZXMiOltdfV19"
  expect parse(copied) == samples.three_way((7, 23), (0, 17), (2, 110))
}
