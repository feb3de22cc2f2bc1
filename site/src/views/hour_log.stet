// One hour of the log, with its seven days side by side.
import browser
import fields
import icons { Icon }
import extra/data_table
import ../rules/calendar { HourOfDay, days_in_week, hours_in_day }
import ../rules/log { Play }
import ../rules/log_file
import ../rules/repeats
import ../state/desk
import ../state/lens
import ../words
import ./form_parts { HourPicker }

pub data SlotRow { slot: Size }
pub SlotRow is fields.Fields

const morning_rush = 8

pub view HourLog() {
  var hour: HourOfDay = morning_rush
  live hours: List<Size> = List.filled_by(days_in_week, day => day * hours_in_day + @hour)
  live plays = @hours.map(hour_of_week => desk.plays.filter(play => play.hour == hour_of_week))

  // The days share a column of times if their clocks are alike, and otherwise each song has its
  // own.
  live are_alike = @hours.all(it => desk.current.clock_at(it) == desk.current.clock_at(@hour))
  live rows = List.filled_by(@plays.map(it => it.size).max() else 0, slot => SlotRow { slot })
  live table = data_table.table(@rows, row => "{row.slot}", columns(@are_alike))

  <section class="panel">
    <header>
      <hgroup>
        <h2>"{words.hour_name(@hour)}, all week"</h2>
        <p>"Songs in red played in the same hour as {lens.look_back.label}."</p>
      </hgroup>
      <div class="row">
        <HourPicker name="Hour" hour={edit @hour} class="inline"/>
        <button on.click={download()}><Icon name={icons.download}/>"Download the week"</button>
      </div>
    </header>
    <data_table.Table
      table={@table}
      label="The hour's songs"
      cards={false}
      class="hour-log"
      class.pin-first={@are_alike}
    >
      view header(index, column) {
        if words.days.find(column.field) is some(day) {
          <th scope="col">
            {column.label}<small>{desk.current.clock_name(desk.owners[@hours[day]])}</small>
          </th>
        } else {
          <data_table.Header table={@table} index={index} column={column}/>
        }
      }
      view cell(row, field) {
        if words.days.find(field) is some(day) {
          if @plays[day].get(row.slot) is some(play) {
            if not @are_alike { <small class="start"><StartTime play={play}/></small> }
            <Song play={play}/>
          }
        } else if @plays[0].get(row.slot) is some(play) {
          <StartTime play={play}/>
        }
      }
    </data_table.Table>
  </section>
}

fn columns(has_times: Bool) -> List<data_table.Column> {
  var all = words.days.map(day => data_table.column(day, day, has_data: false))
  if has_times {
    all.insert(0, data_table.column("time", "Time", has_data: false))
  }

  all
}

fn download() {
  Files.download(File([log_file.to_csv(desk.current, lens.look_back)], "week.csv"))
}

view StartTime(play: Play) {
  category = desk.current.categories.get(play.category) else return

  <span
    class="dot color-{category.color.name}"
    role="img"
    aria-label={category.name}
    data-tip={category.name}
  ></span>
  " {words.time_name(play.hour, play.minute)}"
}

view Song(play: Play) {
  title = desk.title_of(play)

  if repeats.is_repeat(desk.rotations[play.category], play.turn, lens.look_back) {
    <mark>{title}</mark>
  } else {
    {title}
  }
}
