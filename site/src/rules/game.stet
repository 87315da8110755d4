// The player's evening at the bookmaker's. A Game holds no secrets: it learns each vote only as
// that's announced, so its prices can't draw on anything else.
import ./ballots { Ballot }
import ./countries { Country, Tally }
import ./forecast { Chances }
import ./market { Order, note, payout }
import ./offer { Offer }
import ./scoreboard { Scoreboard }
import ./televote { Call }

pub const stake = 1000 * note

pub type Refusal = closed | no_tickets | out_of_the_race | too_few_held | too_dear | worthless

// `rounds` is how many juries and calls had been heard when the trade was made. `charge` is what
// was really paid, after the welcome offer's `discount`.
pub data Trade { rounds: Size, order: Order, charge: Int, discount: Int }

// How many tickets on a country these trades leave the player with.
pub spec fn net_tickets(trades: [Trade], country: Country) -> Int {
  trades.sum(trade => if trade.order.country == country { trade.order.change } else { 0 })
}

pub type Game {
  pub readonly board: Scoreboard,
  pub readonly chances: Chances,
  pub readonly earlier_chances: List<Chances> = [],
  pub readonly cash: Int = stake,
  pub readonly tickets: Tally = [0; 12],
  pub readonly trades: List<Trade> = [],
  pub readonly saving: Int = 0,  // This is the offer's discount, less any that was given back.
}
  claim identical(@chances, forecast.forecast(@board))
  // Each round that was heard left one forecast behind: that of the scoreboard just before it.
  claim @earlier_chances.size == @board.rounds()
  claim every rounds, chances in @earlier_chances {
    any earlier: Scoreboard {
      @board.looked_like(earlier, rounds) and identical(chances, forecast.forecast(earlier))
    }
  }
  // The player never owes money or tickets.
  claim @cash >= 0
  claim every count in @tickets { count >= 0 }
  // The list of trades accounts for all the cash and all the tickets.
  claim @cash == stake - @trades.sum(trade => trade.charge)
  claim every country: Country { @tickets[Int(country)] == net_tickets(@trades, country) }
  claim @saving == @trades.sum(trade => trade.discount)
  // It begins with a purchase, and is in order of time.
  claim if @trades.first() is some(bet) { bet.order.change > 0 }
  claim every trade in @trades { trade.rounds <= @board.rounds() }
  claim every later in 1..@trades.size { @trades[later - 1].rounds <= @trades[later].rounds }
  // The offer is had once at most, on the first trade, and only before the first jury.
  claim every at, trade in @trades {
    if trade.discount > 0 { at == 0 and trade.rounds == 0 and @board.lineup.has_offer() }
  }
  // No more is given back than was had. Before the first jury, selling all of the first bet gives
  // it all back.
  claim @saving >= 0
  claim if @saving > 0 and @board.rounds() == 0 {
    @board.lineup.has_offer()
      and @trades.first() is some(bet)
      and @tickets[Int(bet.order.country)] > 0
  }

pub fn Game.new(board: Scoreboard) -> Game {
  require board.ballots.is_empty()

  Game { board, chances: forecast.forecast(board) }
}

pub fn Game.held(self, country: Country) -> Int { @tickets[Int(country)] }

pub fn Game.price(self, country: Country) -> Int { market.prices(@chances, @tickets)[Int(country)] }

pub fn Game.offer(self) -> Offer {
  if not @board.lineup.has_offer() or @board.rounds() > 0 { return :over }
  bet = @trades.first() else return :open
  :taken(bet.order.country, @saving)
}

pub fn Game.usual_quote(self, order: Order) -> Int { market.charge(@chances, @tickets, order) }

pub fn Game.discount(self, order: Order) -> Int { @offer().discount(@chances, @tickets, order) }

pub fn Game.quote(self, order: Order) -> Int {
  spec is_early = @board.lineup.has_offer() and @board.rounds() == 0
  spec usual = @usual_quote(order)

  // An early first purchase is a tenth off, rounded down, and any other costs the usual amount.
  claim if order.change > 0 {
    if is_early and @trades.is_empty() {
      10 * (usual - result) <= usual < 10 * (usual - result + 1)
    } else {
      result == usual
    }
  }

  // A sale fetches the usual amount too, unless it sells the first bet's country before any jury.
  claim if order.change < 0 {
    if is_early and @trades.first()?.order.country == order.country {
      usual <= result <= usual + @saving
    } else {
      result == usual
    }
  }

  // The offer never makes a purchase free.
  claim if order.change > 0 { result > 0 }

  @usual_quote(order) - @discount(order)
}

// Why the bookmaker would turn an order down, or none if it would be taken.
pub fn Game.refusal(self, order: Order) -> Refusal? {
  // While betting is open on a country, the player can buy what the cash covers, and sell what's
  // held if that fetches anything. Nothing else is taken.
  claim (result is none)
    == ((@board.waiting.size > 0 or (@board.lineup.has_televote() and @board.televotes.size < 12))
      and @board.can_win(order.country)
      and if order.change > 0 {
        order.change <= @cash and @quote(order) <= @cash
      } else {
        0 < -order.change <= @held(order.country) and @quote(order) < 0
      })

  if @board.is_final() { return :closed }
  if not @board.can_win(order.country) { return :out_of_the_race }
  if order.change == 0 { return :no_tickets }
  if order.change < -@held(order.country) { return :too_few_held }

  // No ticket is free, so the first test turns down a huge order before its price can overflow.
  if order.change > @cash or @quote(order) > @cash { return :too_dear }
  if order.change < 0 and @quote(order) >= 0 { return :worthless }
  none
}

pub fn Game.trade(edit self, order: Order) {
  claim fails == ((old self).refusal(order) is not none)
  claim if fails { identical(self, old self) }
  claim if succeeds { @cash == old @cash - (old self).quote(order) }
  claim if succeeds { @tickets == order.applied_to(old @tickets) }
  claim if succeeds {
    (charged, taken_off) = ((old self).quote(order), (old self).discount(order))
    made = Trade { rounds: @board.rounds(), order, charge: charged, discount: taken_off }
    @trades == old @trades + [made]
  }

  claim if succeeds {
    @saving == old @saving + (old self).usual_quote(order) - (old self).quote(order)
  }

  claim identical(@board, old @board) and identical(@chances, old @chances)
  claim @wealth() <= (old self).wealth()

  if @refusal(order) is some(reason) { fail reason }
  (charge, discount) = (@quote(order), @discount(order))
  @cash -= charge
  @saving += discount
  @tickets = order.applied_to(@tickets)
  @trades.push(Trade { rounds: @board.rounds(), order, charge, discount })
}

pub fn Game.hear(edit self, ballot: Ballot) {
  require @board.next_jury() == ballot.jury
  claim @cash == old @cash and @tickets == old @tickets and @trades == old @trades
  claim @board.ballots == old @board.ballots + [ballot] and @board.televotes == old @board.televotes

  // A sure profit is sure: no jury can make the worst case worse.
  claim @worst_profit() >= (old self).worst_profit()

  @earlier_chances.push(@chances)
  @board.record(ballot)
  @chances = forecast.forecast(@board)
}

pub fn Game.hear_call(edit self, call: Call) {
  require @board.is_next(call)
  claim @cash == old @cash and @tickets == old @tickets and @trades == old @trades
  claim @board.televotes == old @board.televotes + [call.lower, call.higher]
  claim @board.ballots == old @board.ballots

  // A sure profit stays sure through the televote.
  claim @worst_profit() >= (old self).worst_profit()

  @earlier_chances.push(@chances)
  @board.record_call(call)
  @chances = forecast.forecast(@board)
}

// These three are `hear`, `hear_call` and `trade` in a form that a claim can call.
pub fn Game.after_jury(take self, ballot: Ballot) -> Game? {
  if @board.next_jury() != ballot.jury { return none }
  var next = self
  next.hear(ballot)
  next
}

pub fn Game.after_call(take self, call: Call) -> Game? {
  if not @board.is_next(call) { return none }
  var next = self
  next.hear_call(call)
  next
}

pub fn Game.after_order(take self, order: Order) -> Game? {
  var next = self
  next.trade(order) catch _ { return none }
  next
}

pub spec fn Game.after_each(self, orders: [Order]) -> Game? {
  last = orders.last() else return self
  (try @after_each(orders[..orders.size - 1])).after_order(last)
}

// The game as it would be after all of these orders, or none if one would be refused.
pub fn Game.after(self, orders: [Order]) -> Game? {
  claim identical(result, @after_each(orders))
  claim if result is some(end) {
    end.wealth() <= @wealth() and identical(end.chances, @chances)
  }

  claim if result is some(end) {
    identical(end.board, @board) and @trades.is_prefix_of(end.trades)
  }

  // Once there's been a trade, no run of them adds to the saving.
  claim if result is some(end) and @trades.size > 0 { end.saving <= @saving }

  var next = copy self
  for at, order in orders {
    invariant identical(some(next), @after_each(orders[..at]))

    // No single trade adds to wealth, which is why no run of them can.
    invariant next.wealth() <= @wealth() and identical(next.chances, @chances)
    invariant if @trades.size > 0 { next.trades.size > 0 and next.saving <= @saving }

    next = try next.after_order(order)
  }

  next
}

// The player's cash, and what the tickets would sell for if there were no fee. Before the first
// jury, selling them would give the discount back.
pub spec fn Game.wealth(self) -> Int {
  @cash + market.value(@chances, @tickets) - if @board.rounds() == 0 { @saving } else { 0 }
}

// What the player will have made by the end, if there are no more trades and this country wins.
pub fn Game.profit_if(self, winner: Country) -> Int { @cash + @held(winner) * payout - stake }

pub fn Game.worst_profit(self) -> Int {
  claim every winner: Country {
    if @board.can_win(winner) { result <= @profit_if(winner) }
  }

  claim any winner: Country { @board.can_win(winner) and result == @profit_if(winner) }

  @profit_if(@board.contenders().min_by(country => @held(country)) else panic("someone can win"))
}

pub fn Game.best_profit(self) -> Int {
  claim every winner: Country {
    if @board.can_win(winner) { result >= @profit_if(winner) }
  }

  claim any winner: Country { @board.can_win(winner) and result == @profit_if(winner) }

  @profit_if(@board.contenders().max_by(country => @held(country)) else panic("someone can win"))
}

// The contender with the most tickets on it, and among equals the highest on the scoreboard.
pub fn Game.main_bet(self) -> Country {
  claim @board.can_win(result)
  claim every other: Country {
    if other != result and @board.can_win(other) {
      @held(other) < @held(result)
        or (@held(other) == @held(result) and @board.is_ahead(result, other))
    }
  }

  @board.contenders().min_by(country => (-@held(country), @board.rank_of(country)))
    else panic("someone can win")
}

// The most tickets on a country that `budget` would buy.
pub fn Game.affordable(self, country: Country, budget: Int) -> Int {
  var enough = 0, too_many = budget + 1
  while too_many - enough > 1 {
    middle = (enough + too_many) / 2
    if @quote(Order { country, change: middle }) <= budget {
      enough = middle
    } else {
      too_many = middle
    }
  }

  enough
}
