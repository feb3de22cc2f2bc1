// One hour of the log, with its seven days side by side.
import browser
import fields
import icons { Icon }
import extra/data_table
import ../rules/log_file
import ../rules/repeats
import ../rules/rotation { hours_in_day }
import ../state/desk
import ../state/lens
import ../words

pub data SlotRow { slot: Size, time: Text, category: Size }
pub SlotRow is fields.Fields

const morning_rush = 8

pub view HourLog() {
  var hour: Size = morning_rush
  live table = data_table.table(rows(@hour), row => "{row.slot}", columns())

  <section class="panel">
    <header>
      <hgroup>
        <h2>"{words.hour_name(@hour)}, all week"</h2>
        <p>"Songs in red played in the same hour as {lens.look_back.label}."</p>
      </hgroup>
      <div class="row">
        <label class="inline">
          "Hour"
          <select value={edit @hour}>
            for choice in 0..hours_in_day {
              <option value={choice}>{words.hour_name(choice)}</option>
            }
          </select>
        </label>
        <button on.click={download()}><Icon name={icons.download}/>"Download the week"</button>
      </div>
    </header>
    <data_table.Table
      table={@table}
      label="The hour's songs"
      cards={false}
      class="hour-log pin-first"
    >
      view cell(row, field) {
        if words.days.find(field) is some(day) {
          <Song hour={day * hours_in_day + @hour} slot={row.slot}/>
        } else {
          <SlotTime row={row}/>
        }
      }
    </data_table.Table>
  </section>
}

fn columns() -> List<data_table.Column> {
  var all = words.days.map(day => data_table.column(day, day, has_data: false))
  all.insert(0, data_table.column("time", "Time", sortable: false))
  all
}

fn rows(hour: Size) -> List<SlotRow> {
  order = desk.current.usual.running_order()
  List.filled_by(order.size, slot => SlotRow {
    slot,
    time: words.time_name(hour, desk.current.usual.start_minute(slot)),
    category: order[slot],
  })
}

fn download() {
  Files.download(File([log_file.to_csv(desk.current, lens.look_back)], "week.csv"))
}

view SlotTime(row: SlotRow) {
  category = desk.current.categories.get(row.category) else return

  <span
    class="dot color-{category.color.name}"
    role="img"
    aria-label={category.name}
    data-tip={category.name}
  ></span>
  " {row.time}"
}

view Song(hour: Size, slot: Size) {
  play = desk.plays.get(hour * desk.current.usual.slots + slot) else return
  title = desk.title_of(play)

  if repeats.is_repeat(desk.rotations[play.category], play.turn, lens.look_back) {
    <mark>{title}</mark>
  } else {
    {title}
  }
}
