// A daypart gives some of the week's hours a clock of their own.
import unicode { name_key }
import ./calendar { DayFlags, HourOfDay, hours_in_day, hours_in_week, starting_day }
import ./clock { Clock }
import ./labels

// The clock for the hours that no daypart covers.
pub const usual_name = "Usual hour"

// Each daypart of a mix has a letter of its own, which limits how many there can be.
pub type Letter = a | b | c | d | e | f

// It starts at `from` on each of the days that's true, counting from Monday.
pub data Times { days: DayFlags, from: HourOfDay, to: HourOfDay }

pub data Daypart { letter: Letter, name: Text, times: Times, clock: Clock }

// An end at or before the start falls on the next day, and Sunday's next day is the week's Monday.
pub spec fn Times.covers(self, hour: Int) -> Bool {
  any day in 0..7 {
    start = day * 24 + @from
    end = day * 24 + @to + if @to <= @from { 24 } else { 0 }
    @days[day] and (start <= hour < end or hour + 168 < end)
  }
}

pub fn Times.has_hour(self, hour_of_week: Size) -> Bool {
  require hour_of_week < hours_in_week
  claim result == @covers(hour_of_week)

  (day, hour) = (hour_of_week / hours_in_day, hour_of_week % hours_in_day)
  starting_day(@from, @to, day, hour) is some(start) and @days[start]
}

// Whether a daypart could have this name and these times beside the others.
pub spec fn fits(name: Str, times: Times, others: [Daypart]) -> Bool {
  is_sound(name, times) and every other in others { fits_beside(name, times, other) }
}

pub spec fn all_fit(dayparts: [Daypart]) -> Bool {
  every index, it in dayparts {
    is_sound(it.name, it.times)
      and every at, other in dayparts { at == index or fits_beside(it.name, it.times, other) }
  }
}

spec fn is_sound(name: Str, times: Times) -> Bool {
  not unicode.trim(name).is_empty()
    and name_key(name) != name_key("Usual hour")
    and any day in 0..7 { times.days[day] }
}

spec fn fits_beside(name: Str, times: Times, other: Daypart) -> Bool {
  name_key(name) != name_key(other.name) and are_apart_before(times, other.times, 168)
}

spec fn are_apart_before(one: Times, other: Times, end: Int) -> Bool {
  every hour in 0..end { not (one.covers(hour) and other.covers(hour)) }
}

pub type Problem = no_name | name_is_usual | name_taken | no_days | overlap(hour: Size, owner: Text)

// Says why a daypart can't have this name and these times.
pub fn problem(name: Str, times: Times, others: [Daypart]) -> Problem? {
  claim (result is none) == fits(name, times, others)

  // An overlap names the week's earliest shared hour, and the daypart that has it.
  claim if result is some(:overlap(hour, owner)) {
    hour < 168
      and times.covers(hour)
      and (any other in others { other.name == owner and other.times.covers(hour) })
      and every other in others { are_apart_before(times, other.times, hour) }
  }

  if name_key(name) == name_key(usual_name) { return :name_is_usual }
  if others.any(other => name_key(other.name) == name_key(name)) { return :name_taken }
  for hour in 0..hours_in_week {
    if times.has_hour(hour) and others.first_where(it => it.times.has_hour(hour)) is some(other) {
      return :overlap(hour, other.name)
    }
  }

  if unicode.trim(name).is_empty() { return :no_name }
  if times.days.has(true) { none } else { :no_days }
}

pub fn have_problem(dayparts: [Daypart]) -> Bool {
  claim result == not all_fit(dayparts)

  for at, it in dayparts {
    if problem(it.name, it.times, dayparts[..at]) is not none { return true }
  }

  false
}

// Gives a name to a daypart that has none, and numbers a name that's taken.
pub fn mended(take dayparts: List<Daypart>) -> List<Daypart> {
  var names = Set.of([name_key(usual_name)])
  for edit it in dayparts { it.name = labels.mended_name(it.name, edit names) }
  dayparts
}
