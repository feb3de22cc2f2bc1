import ./samples

test "a mix reads back from its link, unless it lists a song twice" {
  var shared = samples.first_mix()
  shared.relabel(0, "Éxitos", ["¿Y ahora?", "#9 Dream"])
  expect parse(write(shared)) == shared
  shared.relabel(1, "New", ["#9 Dream"])
  expect parse(write(shared)) is none
}
