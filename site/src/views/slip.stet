// Where the player trades.
import widgets/tabs
import ../draft { Mode }
import ../rules/countries { Country }
import ./hedge_form { HedgeForm }
import ./order_form { OrderForm }

pub view Slip() {
  <section id="slip" class="panel slip" aria-label="Betting slip">
    <tabs.Tabs
      id="mode"
      aria-label="Kind of trade"
      items={Mode.all}
      selected={draft.mode}
      on.select={draft.set_mode(value)}
    >
      view label(mode) { {mode.label} }
    </tabs.Tabs>
    <tabs.Panel id="mode">
      if draft.mode == :hedge { <HedgeForm/> } else { <OrderForm/> }
    </tabs.Panel>
  </section>
}

// Puts a country on the slip, which on a phone is further down the page.
pub fn open_for(country: Country) {
  draft.pick(country)
  Window.scroll_into_view("slip")
}
