// Which nearby size of one list would spare one listener the most repeats.
import ./diary { Diary }
import ./habits { Habit }
import ./log
import ./mix { Mix, is_resized, resizing_changes_one_rotation }
import ./offer_rule { is_better, is_near, largest_near, may_be_suggested, smallest_near }
import ./repeats { LookBack }
import ./rotation { ListSize, Rotation }

// A size that could be offered to a listener, with the repeats that it would leave in their week.
pub data ListenerOffer { songs: ListSize, repeats: Int, percent: Int }

// `helpful` has each nearby size that gives them fewer repeats, from the smallest up, even those
// that can't be offered.
pub data Findings { offer: ListenerOffer?, helpful: List<ListenerOffer> }

fn heard_with(mix: Mix, index: Size, songs: ListSize, habit: Habit) -> Diary {
  require index < mix.categories.size
  claim every after: Mix {
    if is_resized(mix, after, index, songs) { result == diary.keep(habit, log.of_week(after)) }
  }

  var resized = copy mix
  resized.resize_list(index, songs)
  diary.keep(habit, log.of_week(resized))
}

// Whether these are just the nearby sizes that give the listener fewer repeats, with true figures.
spec fn are_helpful(offers: [ListenerOffer], mix: Mix, index: Size, habit: Habit) -> Bool {
  now = diary.keep(habit, log.of_week(mix)).repeats()
  are_true = every it in offers {
    heard = heard_with(mix, index, it.songs, habit)
    is_near(mix.rotation(index), it.songs)
      and it.repeats == heard.repeats()
      and it.percent == heard.percent_repeats()
      and it.repeats < now
  }

  are_true and every songs: ListSize {
    if is_near(mix.rotation(index), songs)
        and heard_with(mix, index, songs, habit).repeats() < now {
      any it in offers { it.songs == songs }
    }
  }
}

fn helpful_sizes(mix: Mix, index: Size, habit: Habit) -> List<ListenerOffer> {
  require index < mix.categories.size
  claim are_helpful(result, mix, index, habit)

  present = mix.categories[index].songs
  now = diary.keep(habit, log.of_week(mix)).repeats()
  var helpful = List<ListenerOffer>()
  for songs in smallest_near(present)..=largest_near(present) {
    invariant every tried in smallest_near(present)..songs {
      if heard_with(mix, index, tried, habit).repeats() < now {
        any it in helpful { it.songs == tried }
      }
    }

    heard = heard_with(mix, index, songs, habit)
    if heard.repeats() < now {
      helpful.push(ListenerOffer {
        songs,
        repeats: heard.repeats(),
        percent: heard.percent_repeats(),
      })
    }
  }

  helpful
}

// The fewest repeats come first, then the smallest change, and then the smallest size.
spec fn is_no_worse(one: ListenerOffer, other: ListenerOffer, present: ListSize) -> Bool {
  (change, other_change) = ((one.songs - present).abs(), (other.songs - present).abs())
  if one.repeats != other.repeats { return one.repeats < other.repeats }
  if change != other_change { change < other_change } else { one.songs <= other.songs }
}

// Whether this is the best of the offers that may be suggested, or none if none may be.
spec fn is_best(
  chosen: ListenerOffer?,
  offers: [ListenerOffer],
  rotation: Rotation,
  look_back: LookBack,
) -> Bool {
  best = chosen
    else return every it in offers { not may_be_suggested(rotation, it.songs, look_back) }
  offers.has(best) and may_be_suggested(rotation, best.songs, look_back) and every it in offers {
    if may_be_suggested(rotation, it.songs, look_back) { is_no_worse(best, it, rotation.songs) }
  }
}

fn best_of(offers: [ListenerOffer], rotation: Rotation, look_back: LookBack) -> ListenerOffer? {
  claim is_best(result, offers, rotation, look_back)

  offers
    .sorted_by(it => (it.repeats, (it.songs - rotation.songs).abs(), it.songs))
    .first_where(it => is_better(rotation, it.songs, look_back))
}

pub fn of(mix: Mix, index: Size, habit: Habit, look_back: LookBack) -> Findings {
  require index < mix.categories.size
  claim are_helpful(result.helpful, mix, index, habit)
  claim is_best(result.offer, result.helpful, mix.rotation(index), look_back)

  helpful = helpful_sizes(mix, index, habit)
  Findings { offer: best_of(helpful, mix.rotation(index), look_back), helpful }
}

// Taking an offer leaves the listener just what it promised, which is fewer repeats, and lowers the
// week's same-hour repeats too.
pub proof fn offer_keeps_its_promise(
  before: Mix,
  after: Mix,
  index: Size,
  habit: Habit,
  look_back: LookBack,
  offer: ListenerOffer,
) {
  require index < before.categories.size and of(before, index, habit, look_back).offer == offer
  require is_resized(before, after, index, offer.songs)

  spec heard = diary.keep(habit, log.of_week(after))
  claim heard.repeats() == offer.repeats and heard.percent_repeats() == offer.percent
  claim heard.repeats() < diary.keep(habit, log.of_week(before)).repeats()
  claim after.rotation(index) == Rotation { ..before.rotation(index), songs: offer.songs }
  claim repeats.total(after, look_back) < repeats.total(before, look_back)

  // Only this list's rotation changes, so the total falls with its count.
  resizing_changes_one_rotation(before, after, index, offer.songs)
}
