// Picks the song to follow through the chart, and sums up its week.
import ../rules/airplay { Airplay }
import ../state/desk
import ../state/lens
import ../words

// More hours than this are counted instead of listed.
const max_hours_listed = 8

pub view Follow() {
  live songs = airplay.by_song(desk.rotation)

  <div class="row">
    <select aria-label="Song to follow" value={lens.followed} on.change={lens.follow(value)}>
      for song, title in desk.list key song {
        <option value={song}>"{song + 1}. {title}"</option>
      }
    </select>
    <p class="story">{story(@songs[lens.followed])}</p>
  </div>
}

fn story(song: Airplay) -> Text {
  if song.plays == 0 { return "Doesn't play this week." }
  reach = "Plays {song.plays.with_noun("time", "times")}, in {song.hours_reached().size} of the day's 24 hours."
  daily = song.daily_hours()
  if daily.is_empty() { return reach }
  if daily.size > max_hours_listed { return "{reach} It's in {daily.size} of them every day." }
  "{reach} It's on at {words.listed(daily.map(hour => words.hour_name(hour)))} every day."
}
