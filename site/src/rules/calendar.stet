// The week's days and times. They count from 0 as Monday begins, and the week goes round, so that
// Sunday's next day is the same week's Monday.

pub const days_in_week = 7
pub const hours_in_day = 24
pub const hours_in_week = days_in_week * hours_in_day
pub const minutes_in_day = hours_in_day * 60

pub type Day = Int where 0 <= it < days_in_week
pub type HourOfDay = Int where 0 <= it < hours_in_day
pub type MinuteOfDay = Int where 0 <= it < minutes_in_day

// A choice of days has two forms, since both are in stored work. A daypart and a form's boxes have
// these flags, and a habit has a list of days.
pub type DayFlags = [Bool; days_in_week]

pub const no_days: DayFlags = [false; days_in_week]

pub fn flags_of(days: [Day]) -> DayFlags {
  var flags = no_days
  for day in days { flags[day] = true }
  flags
}

// Returns the flagged days in the week's order.
pub fn days_in(flags: DayFlags) -> List<Day> {
  week: List<Day> = List.filled_by(days_in_week, day => day)
  week.filter(day => flags[day])
}

// Returns the day on which a stretch would have to start, to include this time on this day, or none
// if it never would. An end at or before the start falls on the next day. The times may be in hours
// or in minutes.
pub fn starting_day(from: Int, to: Int, day: Day, time: Int) -> Day? {
  if from < to {
    return if from <= time < to { day } else { none }
  }

  if time >= from { return day }
  if time < to { (day + days_in_week - 1) % days_in_week } else { none }
}
