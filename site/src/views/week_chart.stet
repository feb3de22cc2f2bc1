// One category's week, with a row for each day and a bar for each play. A bar's shade is its song's
// place on the list, so a list that's stuck shows as upright stripes.
import ../rules/mix { Category }
import ../rules/repeats
import ../rules/rotation { hours_in_day }
import ../state/lens
import ../words

pub view WeekChart(category: Category, titles: [Text]) {
  live marks = repeats.marks(category.rotation(), lens.look_back)

  <div
    class="chart"
    role="img"
    aria-label="Every play of {category.name} this week, by day and hour"
  >
    <div class="axis">
      for hour in 0..hours_in_day by 3 { <span>{words.hour_name(hour)}</span> }
    </div>
    for day, name in words.days key day {
      <span class="day-name">{name}</span>
      <div class="day">
        for hour in day * hours_in_day..(day + 1) * hours_in_day {
          <div class="hour">
            for turn in hour * category.slots..(hour + 1) * category.slots {
              <Bar
                category={category}
                titles={titles}
                hour={hour}
                turn={turn}
                is_repeat={@marks[turn]}
              />
            }
          </div>
        }
      </div>
    }
  </div>
  <ul class="legend">
    <li><span class="swatch ramp"></span>"First song to last"</li>
    <li><span class="swatch ink"></span>"The song you follow. Click a bar to change it."</li>
    <li><span class="swatch alarm"></span>"Same hour as {lens.look_back.label}"</li>
  </ul>
}

// The keyboard follows a song with the picker that's under the chart.
view Bar(category: Category, titles: [Text], hour: Size, turn: Size, is_repeat: Bool) {
  live song = category.rotation().song_at(turn)

  <span
    class="play"
    class.repeat={is_repeat}
    class.followed={@song == lens.followed}
    style.--place={F64(@song) / F64(category.songs)}
    role="presentation"
    data-tip="{titles[@song]} · {words.days[hour / hours_in_day]} {words.hour_name(hour)}"
    on.click={lens.follow(@song)}
  ></span>
}
