// Where the player trades.
import widgets/tabs
import ../draft { Mode }
import ../evening
import ../rules/countries { Country }
import ../rules/market { payout }
import ./flags { Flag }
import ./hedge_form { HedgeForm }
import ./money
import ./order_form { OrderForm }

pub view Slip() {
  <section id="slip" class="panel slip" aria-label="Betting slip">
    if evening.play.board.winner() is some(winner) { <Payout winner={winner}/> } else { <Forms/> }
  </section>
}

view Payout(winner: Country) {
  held = evening.play.held(winner)

  <div class="payout" role="status">
    <Flag country={winner}/>
    <h3>"{winner.title} wins!"</h3>
    <p>
      "You collect {money.exact(held * payout)} for {held.with_noun("winning ticket", "winning tickets")}."
    </p>
  </div>
}

view Forms() {
  <tabs.Tabs
    id="mode"
    aria-label="Kind of trade"
    items={Mode.all}
    selected={draft.mode}
    on.select={draft.set_mode(value)}
  >
    view label(mode) { {mode.label} }
  </tabs.Tabs>
  if evening.is_offer_open {
    <p class="offer"><b>"10% off"</b>" your first bet, until the first jury"</p>
  }
  <tabs.Panel id="mode">
    if draft.mode == :hedge { <HedgeForm/> } else { <OrderForm/> }
  </tabs.Panel>
}

// Puts a country on the slip, which on a phone is further down the page, just above the chart.
pub fn open_for(country: Country) {
  draft.pick(country)
  Window.scroll_into_view("slip")
}
