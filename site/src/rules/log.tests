import ./examples { morning_drive, overnight }
import ./samples { three_way }

type FewSlots = Int where 0 <= it <= 3
type FewSongs = Int where 1 <= it <= 12

test "each list carries on from where the last hour left it" {
  plays = of_week(three_way((2, 3), (0, 5), (1, 2)))
  expect plays.size == 504
  expect plays[..7].map(play => "{play.hour}:{play.minute} {play.category}/{play.song}")
    == ["0:0 0/0", "0:20 0/1", "0:40 2/0", "1:0 0/2", "1:20 0/0", "1:40 2/1", "2:0 0/1"]
}

test "a song returns only after all the rest of its list" (slots: FewSlots, songs: FewSongs) {
  var played = Set<Size>()
  for play in of_week(three_way((1, 7), (slots, songs), (0, 5))) {
    if play.category != 1 { continue }
    if played.size == songs { played = Set() }
    expect not played.has(play.song)
    played.add(play.song)
  }
}

test "a song's minute is the one in which it starts, when the slots don't divide the hour" {
  plays = of_week(three_way((3, 9), (2, 9), (2, 9)))
  expect plays[plays.size - 7..].map(play => play.minute) == [0, 8, 17, 25, 34, 42, 51]
}

// The places on the list, from 1, of the hits in this hour of the week.
fn hits_at(plays: [Play], hour: Int) -> List<Int> {
  plays.filter(play => play.hour == hour and play.category == 0).map(play => Int(play.song) + 1)
}

test "each hour plays its own clock, and the lists run straight on" {
  plays = of_week(morning_drive())
  expect plays.size == 1936
  expect plays.filter(it => it.hour == 6).map(it => it.minute) == [0, 7, 15, 22, 30, 37, 45, 52]
  expect hits_at(plays, 6) == [11, 12, 13, 14] and hits_at(plays, 10) == [7, 8, 9, 10, 11]
}

test "a list waits where it has no slots" {
  plays = of_week(overnight())
  hits = plays.filter(play => play.category == 0)
  expect (hits.size, hits[0].song, hits[0].hour, hits[0].minute) == (595, 0, 5, 0)
  expect hits_at(plays, 21).last() == 5
  expect (hits[85].song, hits[85].hour, hits[85].minute) == (5, 29, 0)
}
