// One slider that trades a big win on one country for a smaller one on all of them.
import ../draft
import ../evening
import ../rules/market { Order }
import ./deal
import ./money

pub view HedgeForm() {
  live hedged = draft.preview else evening.play

  <form on.submit={draft.submit()}>
    <div class="dial">
      <input
        type="range"
        aria-label="How much to hedge"
        min="0"
        max="100"
        step="5"
        value={draft.hedge_percent}
        on.input={draft.set_hedge(value)}
      />
      <small>"Let it ride"</small>
      <b>"{draft.hedge_percent}%"</b>
      <small>"Play it safe"</small>
    </div>
    <dl>
      <Change label="Worst case" from={evening.play.worst_profit()} to={@hedged.worst_profit()}/>
      <Change label="Best case" from={evening.play.best_profit()} to={@hedged.best_profit()}/>
    </dl>
    <deal.Terms>{terms()}</deal.Terms>
    <deal.Button is_allowed={draft.preview is not none}>
      if draft.preview is not none and @hedged.worst_profit() > 0 {
        "Lock in {money.signed(@hedged.worst_profit())}"
      } else {
        "Hedge my bets"
      }
    </deal.Button>
  </form>
}

view Change(label: Str, from: Int, to: Int) {
  <dt>{label}</dt>
  <dd>
    if from != to { <small>"{money.signed(from)} → "</small> }
    <b class={money.tone(to)}>{money.signed(to)}</b>
  </dd>
}

fn terms() -> Text {
  if evening.speaking is not none { return deal.why_closed() }
  if evening.play.worst_profit() == evening.play.best_profit() {
    return "Your result is the same whoever wins, so there’s nothing to hedge."
  }

  if draft.orders.is_empty() {
    if draft.hedge_percent == 100 { return "Hedging wouldn’t improve your worst case just now." }
    return "Slide right to give up some of your best case for a better worst case."
  }

  sales = summary("Sells", draft.orders.filter(order => order.change < 0))
  purchases = summary("Buys", draft.orders.filter(order => order.change > 0))
  "{sales}{purchases}Fees are included."
}

fn summary(verb: Str, orders: [Order]) -> Text {
  first = orders.first() else return ""
  tickets = orders.sum(order => order.change.abs()).with_noun("ticket", "tickets")
  if orders.size == 1 { return "{verb} {tickets} on {first.country.title}. " }
  "{verb} {tickets} across {orders.size} countries. "
}
