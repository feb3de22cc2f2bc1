// One category's week, with a row for each day and a bar for each play. A bar's shade is its song's
// place on the list, so a list that's stuck shows as upright stripes.
import ../rules/calendar { hours_in_day }
import ../rules/repeats
import ../rules/rotation { Rotation }
import ../state/lens
import ../words

pub view WeekChart(name: Str, rotation: Rotation, titles: [Text]) {
  live marks = repeats.marks(rotation, lens.look_back)

  <div class="chart" role="img" aria-label="Every play of {name} this week, by day and hour">
    <div class="axis">
      for hour in 0..hours_in_day by 3 { <span>{words.hour_name(hour)}</span> }
    </div>
    for day, day_name in words.days key day {
      <span class="day-name">{day_name}</span>
      <div class="day">
        for hour in day * hours_in_day..(day + 1) * hours_in_day {
          <div class="hour">
            for turn in rotation.turns_before(hour)..rotation.turns_before(hour + 1) {
              <Bar
                titles={titles}
                hour={hour}
                song={rotation.song_at(turn)}
                is_repeat={@marks[turn]}
              />
            }
          </div>
        }
      </div>
    }
  </div>
  <ul class="legend">
    <li><span class="swatch ramp"></span>"First song to last"</li>
    <li><span class="swatch ink"></span>"The song you follow. Click a bar to change it."</li>
    <li><span class="swatch alarm"></span>"Same hour as {lens.look_back.label}"</li>
  </ul>
}

// The keyboard follows a song with the picker that's under the chart.
view Bar(titles: [Text], hour: Size, song: Size, is_repeat: Bool) {
  <span
    class="play"
    class.repeat={is_repeat}
    class.followed={song == lens.followed}
    style.--place={F64(song) / F64(titles.size)}
    role="presentation"
    data-tip="{titles[song]} · {words.days[hour / hours_in_day]} {words.hour_name(hour)}"
    on.click={lens.follow(song)}
  ></span>
}
