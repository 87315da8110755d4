// How the player's trading compares with holding the first bet.
import ./countries { Country }
import ./game { Game, Trade }
import ./history
import ./market { payout }

// A trade's tickets come to ♪100 each if they're on the winner, and its charge is paid either way.
pub spec fn in_hindsight(trade: Trade, winner: Country) -> Int {
  if trade.order.country == winner {
    100_00 * trade.order.change - trade.charge
  } else {
    -trade.charge
  }
}

// What one trade turned out to add to the player's result.
pub fn contribution(trade: Trade, winner: Country) -> Int {
  claim result == in_hindsight(trade, winner)

  (if trade.order.country == winner { trade.order.change * payout } else { 0 }) - trade.charge
}

// One way to have played. `course` is its paper profit in each round.
pub data Strategy { profit: Int, course: List<Int> }

pub data Review { trading: Strategy, holding: Strategy }

pub fn Review.new(played: Game, winner: Country) -> Review {
  // The player gets at least the worst case, which no jury could lower.
  claim if played.board.winner() == winner { result.trading.profit >= played.worst_profit() }

  // The player's result is the winner's bar on the chart, and "In hindsight" adds up to it.
  claim result.trading.profit == played.profit_if(winner)
  claim result.trading.profit == played.trades.sum(trade => in_hindsight(trade, winner))

  // Holding is the first trade alone, so the two results differ by just what the others came to.
  claim result.holding.profit
    == if played.trades.first() is some(bet) { in_hindsight(bet, winner) } else { 0 }
  claim if played.trades.size > 0 {
    result.advantage() == played.trades[1..].sum(trade => in_hindsight(trade, winner))
  }

  // It's the result that any game would have had, if that had been its only trade.
  claim every idle: Game {
    if idle.trades.size == 1 and idle.trades.is_prefix_of(played.trades) {
      result.holding.profit == idle.profit_if(winner)
    }
  }

  first_bet = played.trades[..min(1, played.trades.size)]
  Review {
    trading: Strategy { profit: played.profit_if(winner), course: course(played, played.trades) },
    holding: Strategy {
      profit: first_bet.sum(trade => contribution(trade, winner)),
      course: course(played, first_bet),
    },
  }
}

pub fn Review.advantage(self) -> Int { @trading.profit - @holding.profit }

fn course(played: Game, trades: [Trade]) -> List<Int> {
  history.closes(played, trades).map(close => close.profit)
}
