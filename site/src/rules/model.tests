// A slow model, which plays the week from queues by README.md's rules, and compares every figure.
import ./airplay
import ./calendar { Day }
import ./chart_offers
import ./clock { Trade }
import ./daypart { Times }
import ./diary
import ./habits { Habit, Spell }
import ./link
import ./listener_offers { ListenerOffer }
import ./log
import ./mix { Mix }
import ./repeats { LookBack }
import ./returns
import ./samples

type Place = Int where 0 <= it <= 2
type Songs = Int where 1 <= it <= 60
type Part { times: Times, trades: List<(Place?, Place?)> }
type Parts = List<Part> where it.size <= 6

// The hours of a daypart, found by walking on from each start until the end comes.
fn walked(times: Times) -> List<Int> {
  var hours = List<Int>()
  for day, is_on in times.days {
    if not is_on { continue }
    var hour = day * 24 + times.from
    loop {
      hours.push(hour)
      hour = (hour + 1) % 168
      if hour % 24 == times.to { break }
    }
  }

  hours
}

// Adds each part that fits, and returns the daypart that has each hour.
fn schedule(edit station: Mix, parts: [Part]) -> List<Size?> {
  var owners: List<Size?> = List.filled(168, none)
  for number, part in parts {
    hours = walked(part.times)
    shared = hours.filter(hour => owners[hour] is not none).min()
    if shared is some(hour) {
      expect daypart.problem("New", part.times, station.dayparts)
        == :overlap(hour, station.clock_name(owners[hour]))
    }

    added = station.add_daypart("Part {number}", part.times)
    expect (added is none) == (hours.is_empty() or shared is not none)
    if added is none { continue }
    for hour in hours { owners[hour] = added }
    for (giver, taker) in part.trades { station.trade(added, Trade { giver, taker }) }
  }

  owners
}

type Spin { minute: Int, song: Int }

fn spins_of(station: Mix, owners: [Size?], category: Size, songs: Int) -> List<Spin> {
  var queue: List<Int> = List.filled_by(songs, song => song), spins = List<Spin>()
  for hour, owner in owners {
    order = station.clock_of(owner).running_order()
    for slot, turn_of in order {
      if turn_of != category { continue }
      song = queue.remove(0)
      queue.push(song)
      spins.push(Spin { minute: hour * 60 + slot * 60 / order.size, song })
    }
  }

  spins
}

fn repeats_in(spins: [Spin], look_back: LookBack) -> Int {
  heard = Set.of(spins.map(it => (it.song, it.minute / 60)))
  gaps: List<Int> = if look_back == :day_before { [24] } else { [24, 48, 72, 96, 120, 144] }
  spins.count(it => gaps.any(gap => heard.has((it.song, it.minute / 60 - gap))))
}

fn stuck_in(spins: [Spin]) -> Int {
  heard = Set.of(spins.map(it => (it.song, it.minute / 60)))
  stuck = spins.filter(
    it => it.minute < 1440
      and [1, 2, 3, 4, 5, 6].all(day => heard.has((it.song, day * 24 + it.minute / 60)))
  )
  Set.of(stuck.map(it => it.song)).size
}

fn soonest_in(spins: [Spin], songs: Int) -> Int? {
  List
    .filled_by(max(0, spins.size - songs), at => spins[at + songs].minute - spins[at].minute)
    .min()
}

test "any dayparts give the week that queues do" (parts: Parts, songs: Songs, way: LookBack) {
  set_time_limit(120s)
  var station = samples.three_way((1, songs), (1, 25), (1, 220))
  owners = schedule(edit station, parts)
  expect List.filled_by(168, hour => station.daypart_at(hour)) == owners
  expect link.parse(link.write(station)) == station

  plays = log.of_week(station)
  spins = spins_of(station, owners, 0, songs)
  expect plays.filter(it => it.category == 0).map(it => Spin { minute: it.start(), song: it.song })
    == spins
  expect returns.soonest_return(plays, 0) == soonest_in(spins, songs)

  rotation = station.rotation(0)
  expect repeats.count(rotation, way) == repeats_in(spins, way)
  expect airplay.stuck_songs(rotation) == stuck_in(spins)
  average = if spins.is_empty() {
    none
  } else {
    (F64(songs * 10_080) / F64(spins.size)).round().to_int()
  }

  expect rotation.turnover_minutes() == average

  days = List.filled_by(
    7,
    day => spins.filter(it => it.minute / 1440 == day).map(it => (it.minute / 60 % 24, it.song)),
  )
  expect rotation.copies_monday() == days.all(day => day == days[0])

  for offer in chart_offers.of(rotation, way) {
    left = repeats_in(spins_of(station, owners, 0, offer.songs), way)
    expect left == offer.repeats and left < repeats_in(spins, way)
  }
}

// The minutes in which a listener has the radio on, found by walking through each spell.
fn minutes_on(habit: Habit) -> Set<Int> {
  var minutes = Set<Int>()
  for day in habit.days {
    for spell in habit.spells {
      var minute = day * 1440 + spell.from
      while minute % 1440 != spell.to {
        _ = minutes.add(minute)
        minute = (minute + 1) % 10_080
      }
    }
  }

  minutes
}

// How many songs they hear from these lists, and how many of those they've heard already.
fn tally(lists: [List<Spin>], minutes: Set<Int>) -> (Int, Int) {
  heard = lists.map(spins => spins.filter(it => minutes.has(it.minute)).map(it => it.song))
  (heard.sum(songs => songs.size), heard.sum(songs => songs.size - Set.of(songs).size))
}

type Spells = List<Spell> where 1 <= it.size <= 2

test "a listener hears the plays that walking each spell finds" (days: List<Day>, spells: Spells) {
  habit = Habit { days, spells }
  (plays, minutes) = (log.of_week(samples.first_mix()), minutes_on(habit))
  expect diary.keep(habit, plays).hearings.map(it => it.play)
    == plays.filter(it => minutes.has(it.start()))
}

test "a listener is offered the size that trying each in turn finds" (
  parts: Parts,
  sizes: [Songs; 3],
  place: Place,
  days: List<Day>,
  spells: Spells,
  way: LookBack,
) {
  set_time_limit(120s)
  var station = samples.three_way((2, sizes[0]), (1, sizes[1]), (1, sizes[2]))
  owners = schedule(edit station, parts)
  habit = Habit { days, spells }
  minutes = minutes_on(habit)
  var lists = List.filled_by(3, index => spins_of(station, owners, index, sizes[index]))
  before = copy lists[place]
  (_, now) = tally(lists, minutes)

  // The sizes are tried in the order that settles a tie.
  var best: ListenerOffer? = none, helpful = List<Int>()
  for change in [-1, 1, -2, 2, -3, 3, -4, 4, -5, 5] {
    songs = sizes[place] + change
    if songs < 1 { continue }
    lists[place] = spins_of(station, owners, place, songs)
    (heard, left) = tally(lists, minutes)
    if left >= now { continue }
    helpful.push(songs)

    after = lists[place]
    is_allowed = repeats_in(after, way) < repeats_in(before, way)
      and LookBack.all.all(it => repeats_in(after, it) <= repeats_in(before, it))
      and stuck_in(after) <= stuck_in(before)
    if is_allowed and left < (best?.repeats else now) {
      percent = (F64(100 * left) / F64(heard)).round().to_int() else panic("they hear nothing")
      best = ListenerOffer { songs, repeats: left, percent }
    }
  }

  found = listener_offers.of(station, place, habit, way)
  expect found.offer == best
  expect found.helpful.map(it => Int(it.songs)).sorted() == helpful.sorted()
}
