import ./samples

test "a placeholder gives way to the same title on its own list" {
  var mix = samples.first_mix()
  mix.relabel(0, "Hits", ["A", "Hits #3"])
  mix.resize_list(0, 4)
  expect of(mix)[0] == ["A", "Hits #3", "Hits #3 (2)", "Hits #4"]
}

test "a made-up title gives way to a real one on a later list, and the others stay put" {
  var mix = samples.first_mix()
  before = of(mix)
  mix.relabel(2, "Oldies", ["paper satellites", "Paper Satellites (2)"])
  after = of(mix)
  expect before[0][0] == "Paper Satellites" and after[0][0] == "Paper Satellites (3)"
  expect after[0][1..] == before[0][1..] and after[1] == before[1]
  expect after[2] == ["paper satellites", "Paper Satellites (2)"]
}

test "there are enough made-up titles for the largest mix" {
  var seen = Set<Text>()
  for color in Color.all {
    for song in 0..999 { seen.add(name_key(made_up(color, song))) }
  }

  expect seen.size == 6 * 999
}

test "titles are read from a file's lines, whatever ends them" {
  expect parse("\u{feff}Jolene\r\n\u{a0}\r\n\tHelp! \n") == ["Jolene", "Help!"]
}
