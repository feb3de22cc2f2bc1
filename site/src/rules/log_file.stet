// The week's log as a spreadsheet.
import csv
import ../words
import ./calendar { hours_in_day }
import ./log
import ./mix { Mix }
import ./repeats { LookBack }
import ./titles

pub fn to_csv(mix: Mix, look_back: LookBack) -> Text {
  var file = csv.Writer.for_people(',', [:general, :general, :words, :words, :general, :words])
  file.write_row(["Day", "Time", "Category", "Song", "Same hour as {look_back.label}", "Daypart"])
  (lists, rotations) = (titles.of(mix), mix.rotations())
  for play in log.of_week(mix) {
    category = mix.categories[play.category]
    file.write_row([
      words.days[play.hour / hours_in_day],
      "{(play.hour % hours_in_day).zero_pad(2)}:{play.minute.zero_pad(2)}",
      category.name,
      lists[play.category][play.song],
      if repeats.is_repeat(rotations[play.category], play.turn, look_back) { "yes" } else { "no" },
      mix.clock_name(mix.daypart_at(play.hour)),
    ])
  }

  // Excel needs this mark to read the file as UTF-8.
  "\u{feff}{file.take_text()}"
}
