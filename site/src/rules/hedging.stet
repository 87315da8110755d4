// Working out the trades that even out the player's results.
import ./countries { Country }
import ./game { Game, stake }
import ./market { Order, payout }

pub type Percent = Int where 0 <= it <= 100

// Holding the same number of tickets on every contender takes away all risk. Which number is best
// depends on the fees and the cash: it's cheaper to sell a long shot, but to buy a strong
// favorite's rivals, and to sell just enough of the favorite to pay for them.
pub type Hedge { present: Game, level: Int }
  claim is_level(@present, @level)
  claim no_level_beats(@present, worst_case_at(@present, @level))
  // A tie goes to the lowest.
  claim every lower in 0..@level {
    if is_level(@present, lower) {
      worst_case_at(@present, lower) < worst_case_at(@present, @level)
    }
  }

pub fn Hedge.new(present: Game) -> Hedge {
  claim identical(result.present, present)

  contenders = present.board.contenders()
  holdings = contenders.map(country => present.held(country))
  smallest = holdings.min() else panic("someone can win")
  largest = holdings.max() else panic("someone can win")
  var best = smallest, to_beat = level_out(present, contenders, smallest, 100).worst_case
  for level in smallest + 1..=largest {
    invariant smallest <= best <= largest and to_beat == worst_case_at(present, best)
    invariant every lower in smallest..level { worst_case_at(present, lower) <= to_beat }

    // Only a better level replaces the best, which is why a tie goes to the lowest.
    invariant every lower in smallest..best { worst_case_at(present, lower) < to_beat }

    worst_case = level_out(present, contenders, level, 100).worst_case
    if worst_case > to_beat {
      best = level
      to_beat = worst_case
    }
  }

  prove every level: Int {
    if is_level(present, level) { smallest <= level <= largest }
  }

  Hedge { present, level: best }
}

// The orders that go `percent` of the way to the same result under every winner. There are none if
// they wouldn't improve the worst case.
pub fn Hedge.plan(self, percent: Percent) -> List<Order> {
  claim if not result.is_empty() {
    @present.after(result) is some(end) and end.worst_profit() > @present.worst_profit()
  }

  // No level leaves a better worst case than the full hedge does, even when none is offered.
  claim if percent == 100 and @present.after(result) is some(end) {
    no_level_beats(@present, end.worst_profit())
  }

  orders = level_out(@present, @present.board.contenders(), @level, percent).orders
  hedged = @present.after(orders) else panic("refused orders were left out")
  if hedged.worst_profit() > @present.worst_profit() { orders } else { [] }
}

data Attempt { orders: List<Order>, worst_case: Int }

// Sales come first, to pay for the purchases. Any order that the bookmaker would refuse is left
// out. This runs for hundreds of levels, so it doesn't trade in a Game, which would rank the
// countries again for each order.
fn level_out(present: Game, contenders: [Country], level: Int, percent: Percent) -> Attempt {
  proved require contenders == present.board.contenders()
  claim if present.after(result.orders) is some(end) { result.worst_case == end.worst_profit() }

  // A sale is negative, so this rounds sales up and purchases down.
  wanted = contenders.map(country => {
    Order { country, change: ((level - present.held(country)) * percent).floor_div(100) }
  })

  var orders = List<Order>(), cash = present.cash, tickets = present.tickets
  var welcome = present.offer()
  for order in wanted.sorted_by(order => order.change) {
    invariant if present.after_each(orders) is some(end) {
      end.cash == cash and end.tickets == tickets and identical(end.chances, present.chances)
    }

    invariant if present.after_each(orders) is some(end) { end.offer() == welcome }

    discount = welcome.discount(present.chances, tickets, order)
    charge = market.charge(present.chances, tickets, order) - discount
    if not is_taken(order, charge, cash) { continue }
    orders.push(order)
    cash -= charge
    tickets = order.applied_to(tickets)
    welcome = welcome.after(order, discount)
  }

  weakest = contenders.min_by(country => tickets[Int(country)]) else panic("someone can win")
  Attempt { orders, worst_case: cash + tickets[Int(weakest)] * payout - stake }
}

fn is_taken(order: Order, charge: Int, cash: Int) -> Bool {
  // It's the bookmaker's own answer, for any order on a contender that sells no more than is held.
  claim every played: Game {
    if played.cash == cash
        and played.quote(order) == charge
        and not played.board.is_final()
        and played.board.can_win(order.country)
        and played.held(order.country) + order.change >= 0 {
      result == (played.refusal(order) is none)
    }
  }

  if order.change > 0 { max(order.change, charge) <= cash } else { order.change < 0 and charge < 0 }
}

// A level is any number from the smallest holding on a contender to the largest.
spec fn is_level(present: Game, level: Int) -> Bool {
  contenders = present.board.contenders()
  contenders.any(country => present.held(country) <= level)
    and contenders.any(country => present.held(country) >= level)
}

spec fn worst_case_at(present: Game, level: Int) -> Int {
  level_out(present, present.board.contenders(), level, 100).worst_case
}

spec fn no_level_beats(present: Game, worst_case: Int) -> Bool {
  every level: Int {
    if is_level(present, level) { worst_case_at(present, level) <= worst_case }
  }
}
