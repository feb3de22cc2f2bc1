// When each listener tunes in. Every mix is scored against the same habits.
import json { Json }
import storage
import ../rules/habits { Habit, Listener }

data Audience { changed: Map<Listener, Habit> = Map() }
Audience is Json

live stored = storage.slot("audience", Audience {})

pub fn habit_of(listener: Listener) -> Habit {
  @stored.value.changed.get(listener) else listener.usual_habit()
}

pub fn set_habit(listener: Listener, habit: Habit) {
  @stored.change(it => it.changed[listener] = habit)
}
