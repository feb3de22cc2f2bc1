// Buttons that move one slot in the clock that's in view. Each opens a menu of who else it would
// affect, and how.
import icons { Icon }
import widgets/menus
import ../rules/clock { Trade }
import ../rules/mix { Mix }
import ../state/desk
import ../words

// `party` is the category whose slots the buttons change.
pub view ShareStepper(party: Size, name: Str, slots: Int) {
  live trades = desk.clock.trades()

  <div class="stepper">
    <TradeMenu
      name="Fewer slots for {name}"
      adds={false}
      party={party}
      trades={@trades.filter(it => it.giver == party)}
    />
    <output aria-label="Slots for {name}">"{slots}"</output>
    <TradeMenu
      name="More slots for {name}"
      adds={true}
      party={party}
      trades={@trades.filter(it => it.taker == party)}
    />
  </div>
}

pub view HourStepper() {
  live trades = desk.clock.trades()

  <div class="stepper">
    <TradeMenu
      name="Fewer songs an hour"
      adds={false}
      party={none}
      trades={@trades.filter(it => it.taker is none)}
    />
    <output aria-label="Songs an hour">"{desk.clock.slots}"</output>
    <TradeMenu
      name="More songs an hour"
      adds={true}
      party={none}
      trades={@trades.filter(it => it.giver is none)}
    />
  </div>
}

view TradeMenu(name: Str, adds: Bool, party: Size?, trades: [Trade]) {
  fn make(trade: Trade) {
    desk.trade(trade)
    if party is some(index) { desk.select(index) }
  }

  // The key closes the menu if its clock goes, so that the trade isn't made in another.
  <menus.Menu
    class="icon ghost small"
    aria-label={name}
    popup_label={name}
    key={desk.shown_letter}
    disabled={trades.is_empty()}
  >
    view label() {
      <Icon name={if adds { icons.plus } else { icons.minus }}/>
    }
    for trade in trades key (trade.giver, trade.taker) {
      <menus.MenuItem on.click={make(trade)}>
        <span class="trade">
          <strong>{heading(desk.current, trade, party)}</strong>
          for i, effect in effects(desk.current, trade) key i { <small>{effect}</small> }
        </span>
      </menus.MenuItem>
    }
  </menus.Menu>
}

// Names the trade from one party's side.
fn heading(before: Mix, trade: Trade, party: Size?) -> Text {
  is_taking = trade.taker == party
  other = if is_taking { trade.giver } else { trade.taker }
  match (other, is_taking) {
    (some(giver), true) => "Take a slot from {before.categories[giver].name}"
    (some(taker), false) => "Give a slot to {before.categories[taker].name}"
    (none, true) => "Add a slot to the hour"
    (none, false) => "Drop a slot from the hour"
  }
}

// How the trade would change the time that each list takes to come around.
fn effects(before: Mix, trade: Trade) -> List<Text> {
  var after = copy before
  after.trade(desk.shown_daypart, trade)
  [trade.taker, trade.giver].filter_map(party => {
    index = try party
    (was, now) = (before.rotation(index), after.rotation(index))
    "{before.categories[index].name}: {words.turnover(was)} → {words.turnover(now)}"
  })
}
