// The current mix and the saved ones, scored by their repeats.
import fields
import icons { Icon }
import extra/data_table { column }
import widgets/toasts
import ../rules/diary
import ../rules/habits { Listener }
import ../rules/log { Play }
import ../rules/mix { Mix }
import ../rules/repeats
import ../state/audience
import ../state/desk
import ../state/lens
import ../state/library

// The current mix has no name. Each listener's percentage is in a field that's named for them,
// since the table sorts by fields.
pub data Score {
  name: Text?,
  same_hour: Int,
  commuter: Int,
  school_run: Int,
  office: Int,
  weekender: Int,
}

pub Score is fields.Fields

fn score(name: Text?, scored: Mix) -> Score {
  plays = log.of_week(scored)
  Score {
    name,
    same_hour: repeats.total(scored, lens.look_back),
    commuter: percent_repeats(:commuter, plays),
    school_run: percent_repeats(:school_run, plays),
    office: percent_repeats(:office, plays),
    weekender: percent_repeats(:weekender, plays),
  }
}

fn percent_repeats(listener: Listener, plays: [Play]) -> Int {
  diary.keep(audience.habit_of(listener), plays).percent_repeats()
}

// With no listener, it's the count of same-hour repeats.
fn Score.figure(self, listener: Listener?) -> Int {
  match listener else return @same_hour {
    :commuter => @commuter
    :school_run => @school_run
    :office => @office
    :weekender => @weekender
  }
}

fn Score.mix(self) -> Mix? {
  if @name is some(name) { library.saved.get(name) } else { desk.current }
}

fn columns() -> List<data_table.Column> {
  var all: List<data_table.Column> = [column("name", "Mix"), column("same_hour", "Same-hour")]
  for listener in Listener.all { all.push(column(listener.name, listener.label)) }
  all.push(data_table.actions_column("Actions", width: 120))
  all
}

pub view Comparison() {
  live saved_scores = library.saved.mixes.map(saved => score(saved.name, saved.mix))
  live scores: List<Score> = [score(none, desk.current)] + @saved_scores
  live table = data_table.table(@scores, row => row.name else "", columns())

  <section class="panel" tabindex="-1">
    <hgroup>
      <h2>"Compare mixes"</h2>
      <p>
        "Each mix's same-hour repeats, and how much of each listener's week is repeats. The lowest is green."
      </p>
    </hgroup>
    <data_table.Table table={@table} label="Mixes" class="scores in-pane">
      view cell(row, field) {
        match field {
          "name" => <MixName row={row}/>
          "actions" => if row.name is some(name) { <Actions name={name}/> }
          else => <Figure row={row} listener={Listener.from_name(field)} scores={@scores}/>
        }
      }
    </data_table.Table>
    if @table.page_count > 1 { <data_table.Footer table={@table}/> }
    if @saved_scores.is_empty() {
      <p class="muted">"Save a mix to have something to compare with."</p>
    }
  </section>
}

view MixName(row: Score) {
  shown = row.mix() else return
  when = if shown.dayparts.is_empty() { "an hour" } else { "in the usual hour" }
  summary = List
    .filled_by(shown.categories.size, index => {
      it = shown.categories[index]
      "{it.name}: {shown.usual.shares[index]} {when}, from a list of {it.songs}."
    })
    .join(" ")

  <div class="mix" class.current={row.name is none}>
    <strong class="clipped">{row.name else "Current mix"}</strong>
    <div class="shares" role="img" tabindex="0" aria-label={summary} data-tip={summary}>
      for index, category in shown.categories key category.color {
        share = shown.usual.shares[index]
        if share == 0 { continue }
        <span class="color-{category.color.name}" style.flex-grow={share}>"{share}"</span>
      }
    </div>
    if not shown.dayparts.is_empty() {
      <small class="muted">
        "Usual hour, and {shown.dayparts.size.with_noun("daypart", "dayparts")}"
      </small>
    }
  </div>
}

view Figure(row: Score, listener: Listener?, scores: [Score]) {
  figure = row.figure(listener)
  is_lowest = scores.size > 1 and scores.all(other => figure <= other.figure(listener))

  <span class="figure" class.lowest={is_lowest}>
    if listener is none { {figure.with_commas()} } else { "{figure}%" }
  </span>
}

view Actions(name: Str) {
  fn open() {
    desk.open(library.saved.get(name) else return)
    toasts.show("Opened “{name}”. Undo brings back the mix that you had.")
  }

  <div class="actions">
    <button
      class="small"
      aria-label="Open {name}"
      disabled={library.saved.get(name) == desk.current}
      on.click={open()}
    >
      "Open"
    </button>
    <button
      class="icon ghost small"
      aria-label="Delete {name}"
      data-tip="Delete"
      on.click={library.delete(name)}
    >
      <Icon name={icons.trash_2}/>
    </button>
  </div>
}
