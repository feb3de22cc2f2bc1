// A listener's week, with a disc for each song that they hear, beside those that they hear most.
import ../rules/calendar { hours_in_day }
import ../rules/diary { Diary, Hearing }
import ../state/desk
import ../words

const max_most_heard = 5

pub view DiaryView(diary: Diary) {
  var shows_titles = false

  <label class="inline"><input type="checkbox" checked={edit @shows_titles}/>"Show titles"</label>
  <div class="diary">
    <div class="days">
      for day, name in words.days key day {
        hearings = diary.hearings.filter(it => it.play.hour / hours_in_day == day)
        if hearings.is_empty() { continue }
        <div class="diary-day">
          <small>{name}</small>
          <div class="discs" class.titled={@shows_titles}>
            for i, hearing in hearings key i {
              if @shows_titles {
                <span class="hearing">
                  <Disc hearing={hearing} has_tip={false}/>
                  <span class="title" aria-hidden="true">{caption(hearing)}</span>
                </span>
              } else {
                <Disc hearing={hearing} has_tip={true}/>
              }
            }
          </div>
        </div>
      }
      <ul class="legend">
        <li><span class="disc"></span>"First time this week"</li>
        <li><span class="disc again">"3"</span>"Heard for the third time"</li>
      </ul>
    </div>
    <MostHeard hearings={diary.most_heard()}/>
  </div>
}

fn caption(hearing: Hearing) -> Text {
  "{desk.title_of(hearing.play)} · {words.time_name(hearing.play.hour, hearing.play.minute)}"
}

view Disc(hearing: Hearing, has_tip: Bool) {
  category = desk.current.categories.get(hearing.play.category) else return
  tip = caption(hearing)

  <span
    class="disc color-{category.color.name}"
    class.again={hearing.times > 1}
    role="img"
    aria-label="{tip}, heard {hearing.times.with_noun("time", "times")}"
    data-tip={if has_tip { tip } else { none }}
  >
    if hearing.times > 1 { "{hearing.times}" }
  </span>
}

view MostHeard(hearings: [Hearing]) {
  <div class="most-heard">
    <h3>"Heard most"</h3>
    if hearings.is_empty() { <p class="muted">"They never hear a song twice."</p> }
    <ol>
      for i, hearing in hearings[..min(hearings.size, max_most_heard)] key i {
        category = desk.current.categories.get(hearing.play.category) else continue
        <li>
          <span class="dot color-{category.color.name}"></span>
          <span class="clipped">{desk.title_of(hearing.play)}</span>
          <strong>"×{hearing.times}"</strong>
        </li>
      }
    </ol>
  </div>
}
