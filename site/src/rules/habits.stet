// When typical listeners have the radio on.
import ./rotation { days_in_week, hours_in_day }

const minutes_in_day = hours_in_day * 60

pub type Day = Int where 0 <= it < days_in_week
pub type MinuteOfDay = Int where 0 <= it < minutes_in_day

// A spell of listening. One whose `to` comes before its `from` runs past midnight.
pub data Spell { from: MinuteOfDay, to: MinuteOfDay }

// Each of the spells begins on each of the days.
pub data Habit { days: List<Day>, spells: List<Spell> }

// Whether a spell has begun by this minute of the week, and hasn't yet run its length. The week
// goes round, so Sunday's next day is its Monday.
pub spec fn Habit.covers(self, minute_of_week: Int) -> Bool {
  any day in @days {
    any spell in @spells {
      start = day * 1440 + spell.from
      (minute_of_week - start).floor_mod(7 * 1440) < (spell.to - spell.from + 1440) % 1440
    }
  }
}

pub fn Habit.is_listening(self, minute_of_week: Int) -> Bool {
  require minute_of_week >= 0
  claim result == @covers(minute_of_week)

  (day, minute) = (minute_of_week / minutes_in_day % days_in_week, minute_of_week % minutes_in_day)
  day_before = (day + days_in_week - 1) % days_in_week
  @spells.any(spell => if spell.from <= spell.to {
    spell.from <= minute < spell.to and @has_day(day)
  } else {
    (minute >= spell.from and @has_day(day)) or (minute < spell.to and @has_day(day_before))
  })
}

// No day's spell is cut short, or runs longer than another day's.
pub proof fn days_are_alike(spells: List<Spell>, day: Day, other: Day, minutes_on: Int) {
  require 0 <= minutes_on < 7 * 1440

  claim Habit { days: [day], spells }.is_listening((day * 1440 + minutes_on) % (7 * 1440))
    == Habit { days: [other], spells }.is_listening((other * 1440 + minutes_on) % (7 * 1440))
}

fn Habit.has_day(self, day: Int) -> Bool { @days.any(it => it == day) }

pub table Listener | label: Str {
  commuter         | "Commuter"
  school_run       | "School run"
  office           | "Office"
  weekender        | "Weekender"
}

const weekdays: List<Day> = [0, 1, 2, 3, 4]

pub fn Listener.usual_habit(self) -> Habit {
  match self {
    :commuter => Habit {
      days: weekdays,
      spells: [spell((7, 30), (8, 15)), spell((17, 15), (18, 0))],
    }
    :school_run => Habit {
      days: weekdays,
      spells: [spell((8, 0), (8, 20)), spell((15, 0), (15, 20))],
    }
    :office => Habit { days: weekdays, spells: [spell((9, 0), (12, 0)), spell((13, 0), (17, 0))] }
    :weekender => Habit { days: [5, 6], spells: [spell((10, 0), (13, 0))] }
  }
}

// Each time is an hour and a minute.
fn spell(from: (Int, Int), to: (Int, Int)) -> Spell {
  Spell { from: from.0 * 60 + from.1, to: to.0 * 60 + to.1 }
}
