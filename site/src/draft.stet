// The betting slip that the player is filling in.
import ./evening
import ./rules/countries { Country }
import ./rules/hedging { Hedge, Percent }
import ./rules/market { Order }

pub table Mode | label: Str {
  buy          | "Buy"
  sell         | "Sell"
  hedge        | "Hedge"
}

const usual_purchase = 10
const usual_hedge = 50

pub var mode = Mode.buy
pub var country = Country.aldmark
pub var hedge_percent: Percent = 0

// This is what was typed, so that a slip that can't be read is never taken for an earlier one.
pub var typed_count = ""

pub live count = @typed_count.trim().parse_digits(10) else 0

pub live most = match @mode {
  :buy => evening.play.affordable(@country, evening.play.cash)
  else => evening.play.held(@country)
}

pub live order = Order { country: @country, change: if @mode == :sell { -@count } else { @count } }

// This is apart from the orders, so that moving the slider doesn't search the levels again.
live hedge = Hedge(evening.play)

pub live orders: List<Order> = if @mode == :hedge { @hedge.plan(@hedge_percent) } else { [@order] }

// The game as it would be if the slip were sent now.
pub live preview = if evening.speaking is none and not @orders.is_empty() {
  evening.play.after(@orders)
} else {
  none
}

pub fn pick(chosen: Country) {
  @country = chosen
  can_sell = @mode == :sell and evening.play.held(chosen) > 0
  set_mode(if can_sell { :sell } else { :buy })
}

// This keeps the kind of trade, since the arrow keys choose every country that they pass.
pub fn set_country(chosen: Country) {
  @country = chosen
  set_mode(@mode)
}

pub fn set_mode(chosen: Mode) {
  @mode = chosen
  @hedge_percent = usual_hedge
  set_count(if chosen == :buy { min(usual_purchase, @most) } else { @most })
}

pub fn set_count(tickets: Int) {
  @typed_count = if tickets == 0 { "" } else { "{tickets}" }
}

pub fn type_count(text: Str) { @typed_count = text }

pub fn set_hedge(percent: Percent) { @hedge_percent = percent }

pub fn clear() {
  @typed_count = ""
  @hedge_percent = 0
}

task name_main_bet_on_load {
  run while evening.is_loaded

  @country = evening.play.main_bet()
}

// A slip was meant for the prices that this tab had before another tab's move.
task clear_on_resuming {
  restart on evening.times_resumed

  clear()
}

// The slip is cleared afterward, so that a second click can't repeat the trade.
pub fn submit() {
  if evening.was_up_to_date() and evening.trade(@orders) { clear() }
}
