import ./hedging { Hedge }
import ./night { Night }
import ./payoffs
import ./review { Review }
import ./samples { ballot_for, call_for, even_board, leader_goes_out }

const fresh = Game(even_board())

test "a purchase costs its quote, and pays only if that country wins" {
  var game = fresh
  order = Order { country: :istrel, change: 30 }
  cost = game.quote(order)
  game.trade(order)
  expect game.cash == 1000_00 - cost and game.held(:istrel) == 30
  expect game.profit_if(:istrel) == 3000_00 - cost and game.profit_if(:aldmark) == -cost
  expect (game.worst_profit(), game.best_profit()) == (-cost, 3000_00 - cost)
}

test "the bookmaker turns down what can't be done" {
  var game = fresh
  expect game.trade(Order { country: :istrel, change: 0 }) fails Refusal.no_tickets
  expect game.trade(Order {
    country: :istrel,
    change: each(-1, Int.min_value()),
  }) fails Refusal.too_few_held

  expect game.trade(Order {
    country: :istrel,
    change: each(500, Int.max_value()),
  }) fails Refusal.too_dear
}

test "a country that's out can't be traded and isn't a best case, and then betting closes" {
  var game = fresh
  game.trade(Order { country: :lumeria, change: 5 })
  for _ in 0..8 { game.hear(ballot_for(game.board, [])) }
  expect game.refusal(Order { country: :lumeria, change: each(1, -1) }) == :out_of_the_race
  expect game.best_profit() < 0
  for _ in 0..4 { game.hear(ballot_for(game.board, [])) }
  expect game.refusal(Order { country: :aldmark, change: 1 }) == :closed
}

test "a budget buys as many tickets as it can" (country: Country, budget: u16) {
  count = fresh.affordable(country, budget)
  expect fresh.quote(Order { country, change: count }) <= budget
  expect fresh.quote(Order { country, change: count + 1 }) > budget
}

test "selling straight back loses money, whatever is held" (
  earlier: List<(Country, i8)>,
  country: Country,
) {
  var game = fresh
  for (other, change) in earlier {
    game = game.after([Order { country: other, change }]) else game
  }

  count = game.affordable(country, game.cash)
  if game.after([Order { country, change: count }, Order { country, change: -count }])
      is some(end) {
    expect end.cash < game.cash and end.tickets == game.tickets
  }
}

// Night 7 after its juries, with ♪200.00, 12 tickets on Elsinia and 10 on Fjorland.
fn backing_the_top_two() -> Game {
  secrets = Night(7, edition: :third)
  var game = Game(secrets.opening)
  game.trade(Order { country: :fjorland, change: 10 })
  for change in [3, 9] { game.trade(Order { country: :elsinia, change }) }
  for ballot in secrets.ballots { game.hear(ballot) }

  // The spare cash is spent on fees, in ever smaller amounts. Those come in pairs, so Elsinia
  // was bought in two lots that leave an even amount.
  while game.cash > 200_00 {
    change = game.affordable(:jorvania, min(game.cash, 20 * (game.cash - 200_00)))
    game.trade(Order { country: :jorvania, change })
    game.trade(Order { country: :jorvania, change: -change })
  }

  game
}

test "once the leader is out, tickets on the other two are a sure profit" {
  set_time_limit(120s)
  var game = backing_the_top_two()
  expect game.cash == 200_00 and game.tickets == [0, 0, 0, 0, 12, 10, 0, 0, 0, 0, 0, 0]
  for _ in 0..4 { game.hear_call(call_for(game.board, leader_goes_out)) }
  expect game.worst_profit() == -800_00
  game.hear_call(call_for(game.board, leader_goes_out))
  expect (game.worst_profit(), game.best_profit()) == (200_00, 400_00)
  expect game.refusal(Order { country: :galdova, change: 1 }) == :out_of_the_race

  bars = payoffs.chart(game, game).columns.filter(column => column.outcome is not none)
  expect bars.map(column => column.winner) == [:elsinia, :fjorland]
  expect Hedge(game).plan(100).map(order => order.country) is [:elsinia] | [:fjorland]

  game.hear_call(call_for(game.board, leader_goes_out))
  expect game.board.winner() == :elsinia and Review(game, :elsinia).trading.profit == 400_00
  expect game.refusal(Order { country: :elsinia, change: -1 }) == :closed
}
