// How soon a song comes back, by the log's minutes.
import ./log { Play }

// Whether these two plays are of one song on the category's list.
spec fn is_return(plays: [Play], category: Size, first: Size, again: Size) -> Bool {
  plays[first].category == category
    and plays[again].category == category
    and plays[first].song == plays[again].song
}

spec fn is_a_wait(plays: [Play], category: Size, minutes: Int) -> Bool {
  any again in 0..plays.size {
    any first in 0..again {
      is_return(plays, category, first, again)
        and plays[again].start() - plays[first].start() == minutes
    }
  }
}

// No song that returns before `end` has waited less than this.
spec fn is_within_each_wait(plays: [Play], category: Size, wait: Int?, end: Int) -> Bool {
  every again in 0..end {
    every first in 0..again {
      if is_return(plays, category, first, again) {
        wait is some(minutes) and minutes <= plays[again].start() - plays[first].start()
      }
    }
  }
}

// The fewest minutes between two plays of one song, or none if no song plays twice.
pub fn soonest_return(plays: [Play], category: Size) -> Int? {
  claim if result is some(minutes) { is_a_wait(plays, category, minutes) }
  claim if log.is_in_time_order(plays) { is_within_each_wait(plays, category, result, plays.size) }

  var latest = Map<Size, Size>(), soonest: Int? = none
  for at, play in plays {
    invariant every song, last in latest {
      last < at and plays[last].category == category and plays[last].song == song
    }

    invariant every earlier in 0..at {
      if plays[earlier].category == category {
        latest.get(plays[earlier].song) is some(last) and earlier <= last
      }
    }

    if play.category != category { continue }
    if latest.get(play.song) is some(before) {
      wait = play.start() - plays[before].start()
      soonest = min(wait, soonest else wait)
    }

    latest[play.song] = at
  }

  soonest
}
