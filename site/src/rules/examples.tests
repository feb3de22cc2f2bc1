// Values that several of the rules' tests start from.
import ./calendar { HourOfDay }
import ./clock { Trade }
import ./daypart { Times }
import ./mix { Mix }
import ./rotation { ListSize, Pace, Rotation, Share }
import ./samples

// A list that has the same slots in every hour.
pub fn steady(slots: Share, songs: ListSize) -> Rotation {
  Rotation { pace: Pace.from(List.filled(168, slots)), songs }
}

// A list that has five slots an hour from 5 am to 10 pm, and waits overnight.
pub fn by_day(songs: ListSize) -> Rotation {
  shares: List<Share> = List.filled_by(168, hour => if 5 <= hour % 24 < 22 { 5 } else { 0 })
  Rotation { pace: Pace.from(shares), songs }
}

pub const weekdays: List<Int> = [0, 1, 2, 3, 4]
pub const every_day: List<Int> = [0, 1, 2, 3, 4, 5, 6]

pub fn on(days: [Int], from: HourOfDay, to: HourOfDay) -> Times {
  var times = Times { days: [false; 7], from, to }
  for day in days { times.days[day] = true }
  times
}

// Adds a daypart, and trades in it until it has these shares.
pub fn with_daypart(take mix: Mix, name: Str, times: Times, shares: [Int]) -> Mix {
  at = mix.add_daypart(name, times) else panic("{name} doesn't fit")
  loop {
    now = mix.dayparts[at].clock.shares
    places: List<Size> = List.filled_by(shares.size, index => index)
    giver = places.first_where(index => now[index] > shares[index])
    taker = places.first_where(index => now[index] < shares[index])
    if giver is none and taker is none { return mix }
    mix.trade(at, Trade { giver, taker })
  }
}

// Each of these is the opening mix with one daypart.
pub fn morning_drive() -> Mix {
  with_daypart(samples.first_mix(), "Morning drive", on(weekdays, 6, 10), [4, 3, 1])
}

pub fn overnight() -> Mix {
  with_daypart(samples.first_mix(), "Overnight", on(every_day, 22, 5), [0, 3, 9])
}

pub fn countdown() -> Mix {
  with_daypart(samples.first_mix(), "Countdown", on(weekdays, 19, 23), [10, 2, 0])
}

pub fn always_on() -> Mix {
  with_daypart(samples.first_mix(), "Always", on(every_day, 0, 0), [0, 8, 4])
}
