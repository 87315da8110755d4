// Working out the trades that even out the player's results.
import ./game { Game }
import ./market { Order }

pub type Percent = Int where 0 <= it <= 100

// The orders that go `percent` of the way to the same result under every winner. There are none if
// they wouldn't improve the worst case.
pub fn plan(present: Game, percent: Percent) -> List<Order> {
  claim result.is_empty() or is_improvement(present, result)

  level = best_level(present)
  orders = level_out(present, level, percent).orders
  if is_improvement(present, orders) { orders } else { [] }
}

fn is_improvement(present: Game, orders: [Order]) -> Bool {
  present.after(orders) is some(hedged) and hedged.worst_profit() > present.worst_profit()
}

// Holding the same number of tickets on every contender takes away all risk. Which number is best
// depends on the fees: it's cheaper to sell a long shot, but to buy a strong favorite's rivals.
fn best_level(present: Game) -> Int {
  levels = present.board.contenders().map(country => present.held(country))
  levels.max_by(level => level_out(present, level, 100).outcome.worst_profit())
    else panic("someone can win")
}

data Attempt { orders: List<Order>, outcome: Game }

// Sales come first, to pay for the purchases. Any order that the bookmaker refuses is left out.
fn level_out(present: Game, level: Int, percent: Percent) -> Attempt {
  wanted = present.board.contenders()
    .map(country => Order { country, change: (level - present.held(country)) * percent / 100 })

  var attempt = Attempt { orders: [], outcome: present }
  for order in wanted.sorted_by(order => order.change) {
    attempt.outcome.trade(order) catch _ { continue }
    attempt.orders.push(order)
  }

  attempt
}
