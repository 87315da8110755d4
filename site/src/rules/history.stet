// How prices and the player's fortunes have moved through the night.
import ./countries { Tally }
import ./game { Game, Trade }
import ./market

// How things stood when a round of betting closed. The first round is before any jury, and the
// last is the present one. `profit` counts tickets at their value to the bookmaker.
pub data Close { prices: Tally, profit: Int }

// Each round's close, for a player who made just these trades.
pub fn closes(played: Game, trades: [Trade]) -> List<Close> {
  var rounds = List<Close>(), tickets: Tally = [0; 12], spent = 0
  for juries, chances in played.earlier_chances + [played.chances] {
    for trade in trades.filter(made => made.juries == juries) {
      tickets = trade.order.applied_to(tickets)
      spent += trade.charge
    }

    profit = market.value(chances, tickets) - spent
    rounds.push(Close { prices: market.prices(chances, tickets), profit })
  }

  rounds
}
