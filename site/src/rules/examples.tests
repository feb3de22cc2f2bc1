// Values that several of the rules' tests start from.
import ./daypart { HourOfDay, Times }
import ./rotation { ListSize, Pace, Rotation, Share }

// A list that has the same slots in every hour.
pub fn steady(slots: Share, songs: ListSize) -> Rotation {
  Rotation { pace: Pace.from(List.filled(168, slots)), songs }
}

// A list that has five slots an hour from 5 am to 10 pm, and waits overnight.
pub fn by_day(songs: ListSize) -> Rotation {
  shares: List<Share> = List.filled_by(168, hour => if 5 <= hour % 24 < 22 { 5 } else { 0 })
  Rotation { pace: Pace.from(shares), songs }
}

pub const weekdays: List<Int> = [0, 1, 2, 3, 4]
pub const every_day: List<Int> = [0, 1, 2, 3, 4, 5, 6]

pub fn on(days: [Int], from: HourOfDay, to: HourOfDay) -> Times {
  var times = Times { days: [false; 7], from, to }
  for day in days { times.days[day] = true }
  times
}
