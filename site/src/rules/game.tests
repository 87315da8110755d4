import ./samples { ballot_for, even_board }

const fresh = Game(even_board())

test "a purchase costs its quote, and pays only if that country wins" {
  var game = fresh
  order = Order { country: :istrel, change: 30 }
  cost = game.quote(order)
  game.trade(order)
  expect game.cash == 1000_00 - cost and game.held(:istrel) == 30
  expect game.profit_if(:istrel) == 3000_00 - cost and game.profit_if(:aldmark) == -cost
  expect (game.worst_profit(), game.best_profit()) == (-cost, 3000_00 - cost)
}

test "the bookmaker turns down what can't be done" {
  var game = fresh
  expect game.trade(Order { country: :istrel, change: 0 }) fails Refusal.no_tickets
  expect game.trade(Order {
    country: :istrel,
    change: each(-1, Int.min_value()),
  }) fails Refusal.too_few_held

  expect game.trade(Order {
    country: :istrel,
    change: each(500, Int.max_value()),
  }) fails Refusal.too_dear
}

test "a country that's out can't be traded and isn't a best case, and then betting closes" {
  var game = fresh
  game.trade(Order { country: :lumeria, change: 5 })
  for _ in 0..8 { game.hear(ballot_for(game.board, [])) }
  expect game.refusal(Order { country: :lumeria, change: each(1, -1) }) == :out_of_the_race
  expect game.best_profit() < 0
  for _ in 0..4 { game.hear(ballot_for(game.board, [])) }
  expect game.refusal(Order { country: :aldmark, change: 1 }) == :closed
}

test "a budget buys as many tickets as it can" (country: Country, budget: u16) {
  count = fresh.affordable(country, budget)
  expect fresh.quote(Order { country, change: count }) <= budget
  expect fresh.quote(Order { country, change: count + 1 }) > budget
}

test "selling straight back loses money, whatever is held" (
  earlier: List<(Country, i8)>,
  country: Country,
) {
  var game = fresh
  for (other, change) in earlier {
    game = game.after([Order { country: other, change }]) else game
  }

  count = game.affordable(country, game.cash)
  if game.after([Order { country, change: count }, Order { country, change: -count }])
      is some(end) {
    expect end.cash < game.cash and end.tickets == game.tickets
  }
}
