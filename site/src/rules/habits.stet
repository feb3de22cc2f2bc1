// When typical listeners have the radio on.
import ./calendar { Day, MinuteOfDay, days_in_week, minutes_in_day, starting_day }

// A spell of listening. One whose `to` comes before its `from` runs past midnight.
pub data Spell { from: MinuteOfDay, to: MinuteOfDay }

// Each of the spells begins on each of the days.
pub data Habit { days: List<Day>, spells: List<Spell> }

// Whether a spell has begun by this minute of the week, and hasn't yet run its length. The week
// goes round, so Sunday's next day is its Monday.
pub spec fn Habit.covers(self, minute_of_week: Int) -> Bool {
  any day in @days {
    any spell in @spells {
      start = day * 1440 + spell.from
      (minute_of_week - start).floor_mod(7 * 1440) < (spell.to - spell.from + 1440) % 1440
    }
  }
}

pub fn Habit.is_listening(self, minute_of_week: Int) -> Bool {
  require minute_of_week >= 0
  claim result == @covers(minute_of_week)

  (day, minute) = (minute_of_week / minutes_in_day % days_in_week, minute_of_week % minutes_in_day)

  // Unlike a daypart, a spell that ends as it starts is empty.
  @spells.any(
    spell => spell.from != spell.to
      and starting_day(spell.from, spell.to, day, minute) is some(start)
      and @days.has(start)
  )
}

// No day's spell is cut short, or runs longer than another day's.
pub proof fn days_are_alike(spells: List<Spell>, day: Day, other: Day, minutes_on: Int) {
  require 0 <= minutes_on < 7 * 1440

  claim Habit { days: [day], spells }.is_listening((day * 1440 + minutes_on) % (7 * 1440))
    == Habit { days: [other], spells }.is_listening((other * 1440 + minutes_on) % (7 * 1440))
}

pub table Listener | label: Str {
  commuter         | "Commuter"
  school_run       | "School run"
  office           | "Office"
  weekender        | "Weekender"
}

const weekdays: List<Day> = [0, 1, 2, 3, 4]

pub fn Listener.usual_habit(self) -> Habit {
  match self {
    :commuter => Habit {
      days: weekdays,
      spells: [spell((7, 30), (8, 15)), spell((17, 15), (18, 0))],
    }
    :school_run => Habit {
      days: weekdays,
      spells: [spell((8, 0), (8, 20)), spell((15, 0), (15, 20))],
    }
    :office => Habit { days: weekdays, spells: [spell((9, 0), (12, 0)), spell((13, 0), (17, 0))] }
    :weekender => Habit { days: [5, 6], spells: [spell((10, 0), (13, 0))] }
  }
}

// Each time is an hour and a minute.
fn spell(from: (Int, Int), to: (Int, Int)) -> Spell {
  Spell { from: from.0 * 60 + from.1, to: to.0 * 60 + to.1 }
}
