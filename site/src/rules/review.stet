// How the player's trading compares with holding the first bet.
import ./countries { Country }
import ./game { Game, Trade }
import ./history
import ./market { payout }

// What one trade turned out to add to the player's result.
pub fn contribution(trade: Trade, winner: Country) -> Int {
  (if trade.order.country == winner { trade.order.change * payout } else { 0 }) - trade.charge
}

// One way to have played. `course` is its paper profit in each round.
pub data Strategy { profit: Int, course: List<Int> }

pub data Review { trading: Strategy, holding: Strategy }

pub fn Review.new(played: Game, winner: Country) -> Review {
  // The player gets at least the worst case, which no jury could lower.
  claim if played.board.winner() == winner { result.trading.profit >= played.worst_profit() }

  first_bet = played.trades[..min(1, played.trades.size)]
  Review {
    trading: Strategy { profit: played.profit_if(winner), course: course(played, played.trades) },
    holding: Strategy {
      profit: first_bet.sum(trade => contribution(trade, winner)),
      course: course(played, first_bet),
    },
  }
}

pub fn Review.advantage(self) -> Int { @trading.profit - @holding.profit }

fn course(played: Game, trades: [Trade]) -> List<Int> {
  history.closes(played, trades).map(close => close.profit)
}
