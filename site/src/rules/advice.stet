// Which nearby size of one list would spare one listener the most repeats.
import ./diary { Diary }
import ./habits { Habit }
import ./log
import ./mix { Mix }
import ./repeats { LookBack }
import ./rotation { ListSize }
import ./suggestions { is_better, largest_near, smallest_near }

// The listener's repeats over their whole week, if the list had this size.
pub data Outcome { songs: ListSize, repeats: Int, percent: Int }

// `helpful` has each nearby size that gives them fewer repeats, even those that can't be offered.
pub data Advice { offer: Outcome?, helpful: List<Outcome> }

fn heard_with(mix: Mix, index: Size, songs: ListSize, habit: Habit) -> Diary {
  var resized = copy mix
  resized.resize_list(index, songs)
  diary.keep(habit, log.of_week(resized))
}

pub fn of(mix: Mix, index: Size, habit: Habit, look_back: LookBack) -> Advice {
  require index < mix.categories.size

  rotation = mix.rotation(index)
  now = diary.keep(habit, log.of_week(mix)).repeats()
  var helpful = List<Outcome>()
  for songs in smallest_near(rotation.songs)..=largest_near(rotation.songs) {
    heard = heard_with(mix, index, songs, habit)
    if heard.repeats() < now {
      helpful.push(Outcome { songs, repeats: heard.repeats(), percent: heard.percent_repeats() })
    }
  }

  helpful.sort_by(it => (it.repeats, (it.songs - rotation.songs).abs(), it.songs))
  Advice { offer: helpful.first_where(it => is_better(rotation, it.songs, look_back)), helpful }
}
