// How prices and the player's fortunes have moved through the night.
import ./countries { Country, Tally }
import ./game { Game, Trade, net_tickets }
import ./market

// How things stood when a round of betting closed. The first round is before any jury, and the
// last is the present one. `profit` counts tickets at their value to the bookmaker.
pub data Close { tickets: Tally, prices: Tally, profit: Int }

spec fn made_by(trades: [Trade], heard: Int) -> [Trade] {
  trades.filter(trade => trade.rounds <= heard)
}

// Whether a close is what the bookmaker makes of that round's forecast, and of the trades so far.
pub spec fn Close.is_right(self, played: Game, trades: [Trade], heard: Int) -> Bool {
  opaque

  chances = played.earlier_chances.get(heard) else played.chances
  so_far = made_by(trades, heard)
  @prices == market.prices(chances, @tickets)
    and @profit == market.value(chances, @tickets) - so_far.sum(trade => trade.charge)
    and every country: Country { @tickets[Int(country)] == net_tickets(so_far, country) }
}

// Each round's close, for a player who made just these trades.
pub fn closes(played: Game, trades: [Trade]) -> List<Close> {
  claim result.size == played.board.rounds() + 1
  claim every heard, close in result { close.is_right(played, trades, heard) }

  var rounds = List<Close>(), tickets: Tally = [0; 12], spent = 0
  for heard, chances in played.earlier_chances + [played.chances] {
    invariant rounds.size == heard
    invariant spent == made_by(trades, heard - 1).sum(trade => trade.charge)
    invariant every country: Country {
      tickets[Int(country)] == net_tickets(made_by(trades, heard - 1), country)
    }

    spec earlier = made_by(trades, heard - 1)
    round = trades.filter(made => made.rounds == heard)
    for at, trade in round {
      invariant spent == earlier.sum(made => made.charge) + round[..at].sum(made => made.charge)
      invariant every country: Country {
        tickets[Int(country)] == net_tickets(earlier, country) + net_tickets(round[..at], country)
      }

      tickets = trade.order.applied_to(tickets)
      spent += trade.charge
    }

    prove spent == made_by(trades, heard).sum(trade => trade.charge)
    prove every country: Country {
      tickets[Int(country)] == net_tickets(made_by(trades, heard), country)
    }

    profit = market.value(chances, tickets) - spent
    rounds.push(Close { tickets, prices: market.prices(chances, tickets), profit })
  }

  rounds
}
