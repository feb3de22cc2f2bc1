// How the page writes times and amounts.
import ./rules/calendar { Day, days_in, hours_in_day }
import ./rules/daypart { Times }
import ./rules/habits { Spell }
import ./rules/offer_rule { Cost }
import ./rules/repeats { LookBack }
import ./rules/rotation { Rotation }

// A span such as "45 min", "8 h 20 min" or "2 d 7 h". From two days up, it's to the nearest hour.
pub fn span(minutes: Int) -> Text {
  if minutes < 60 { return "{minutes} min" }
  if minutes < 48 * 60 { return two_units(minutes / 60, "h", minutes % 60, "min") }
  hours = (minutes + 30) / 60
  two_units(hours / 24, "d", hours % 24, "h")
}

fn two_units(large: Int, large_unit: Str, small: Int, small_unit: Str) -> Text {
  if small == 0 { "{large} {large_unit}" } else { "{large} {large_unit} {small} {small_unit}" }
}

expect span(45) == "45 min" and span(60) == "1 h" and span(1470) == "24 h 30 min"
expect span(2880) == "2 d" and span(3329) == "2 d 7 h" and span(3330) == "2 d 8 h"

pub fn turnover(rotation: Rotation) -> Text {
  if rotation.turnover_minutes() is some(minutes) { span(minutes) } else { "off air" }
}

pub const days: List<Text> = ["Mon", "Tue", "Wed", "Thu", "Fri", "Sat", "Sun"]

const full_days: List<Text> = [
  "Monday", "Tuesday", "Wednesday", "Thursday", "Friday", "Saturday", "Sunday",
]

// An hour of the week, such as "Friday 9 am".
pub fn day_and_hour(hour: Int) -> Text { "{full_days[hour / hours_in_day]} {hour_name(hour)}" }

// An hour of the day, such as "8 am". It takes an hour of the week too.
pub fn hour_name(hour: Int) -> Text { "{(hour + 11) % 12 + 1} {half_of_day(hour)}" }

// A time such as "8:05 am".
pub fn time_name(hour: Int, minute: Int) -> Text {
  "{(hour + 11) % 12 + 1}:{minute.zero_pad(2)} {half_of_day(hour)}"
}

fn half_of_day(hour: Int) -> Str {
  if hour % 24 < 12 { "am" } else { "pm" }
}

expect [0, 11, 12, 23, 32].map(hour_name) == ["12 am", "11 am", "12 pm", "11 pm", "8 am"]

// Joins items as a sentence would, as in "a, b and c".
pub fn listed(items: [Text]) -> Text {
  if items.size < 2 { return items.join("") }
  "{items[..items.size - 1].join(", ")} and {items[items.size - 1]}"
}

expect listed(["a"]) == "a" and listed(["a", "b", "c"]) == "a, b and c"

// Days such as "Mon–Fri" or "Sat and Sun".
pub fn days_of(chosen: [Day]) -> Text {
  sorted = chosen.sorted()
  names = sorted.map(day => days[day])
  is_a_run = sorted.size > 2 and sorted[sorted.size - 1] - sorted[0] == sorted.size - 1
  if is_a_run { "{names[0]}–{names[names.size - 1]}" } else { listed(names) }
}

expect days_of([3, 1, 2]) == "Tue–Thu"
expect days_of([0, 2, 3]) == "Mon, Wed and Thu"

pub fn spell_name(spell: Spell) -> Text {
  "{time_name(spell.from / 60, spell.from % 60)} to {time_name(spell.to / 60, spell.to % 60)}"
}

// A daypart's times, such as "Mon–Fri, 6 am to 10 am".
pub fn times_of(times: Times) -> Text {
  hours = "{hour_name(times.from)} to {hour_name(times.to)}"
  next_day = if times.to <= times.from { " the next day" } else { "" }
  "{days_of(days_in(times.days))}, {hours}{next_day}"
}

pub fn usual_times(is_played: Bool) -> Text {
  if is_played {
    "Any hour that no daypart covers"
  } else {
    "Never plays, since dayparts cover the week"
  }
}

// Ends a sentence such as "These sizes would …".
pub fn costs(barring: [Cost], look_back: LookBack) -> Text {
  barring
    .map(cost => match cost {
      :raises_other_count => "put more plays in the same hour as {look_back.other().label}"
      :sticks_more_songs => "leave more songs at the same hour every day"
    })
    .join(", or ")
}

expect costs(Cost.all, :whole_week)
  == "put more plays in the same hour as the day before, or leave more songs at the same hour every day"
