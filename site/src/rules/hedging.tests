import ./countries { Country }
import ./samples { ballot_for, even_board }

const fresh = Game(even_board())

fn backing_istrel(good_juries: Int) -> Game {
  var backed = fresh
  backed.trade(Order { country: :istrel, change: 40 })
  for _ in 0..good_juries { backed.hear(ballot_for(backed.board, [:istrel])) }
  backed
}

test "there's nothing to hedge with no tickets, or at 0%" {
  expect Hedge(fresh).plan(100).is_empty() and Hedge(backing_istrel(0)).plan(0).is_empty()
}

test "a long shot is hedged by selling it" {
  expect Hedge(backing_istrel(0)).plan(25) == [Order { country: :istrel, change: -10 }]
}

test "a strong favorite is hedged by buying its rivals, which beats selling it" {
  backed = backing_istrel(6)
  orders = Hedge(backed).plan(100)
  expect orders.all(order => order.change == 40 and order.country != :istrel)
  hedged = backed.after(orders) else panic("a plan can be carried out")
  sold = backed.after([Order { country: :istrel, change: -40 }]) else panic("a favorite sells")
  expect hedged.best_profit() == hedged.worst_profit()
  expect hedged.worst_profit() > sold.worst_profit() > 0
}

test "a full hedge evens out any bets" (bets: List<(Country, u8)>) {
  var backed = fresh
  for (country, change) in bets {
    backed = backed.after([Order { country, change }]) else backed
  }

  hedged = backed.after(Hedge(backed).plan(100)) else panic("a plan can be carried out")
  expect hedged.worst_profit() == hedged.best_profit()
}
