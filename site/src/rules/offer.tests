// On night 7, Fjorland starts with 204 chances in 1,012. So 20 tickets are worth 436.63, and
// their fee is 8.74.
import ./game { Game, Refusal }
import ./hedging { Hedge }
import ./night { Night }

const secrets = Night(7, edition: :fourth)
const fresh = Game(secrets.opening)

fn fjorland(change: Int) -> Order { Order { country: :fjorland, change } }

fn after(orders: [Order]) -> Game { fresh.after(orders) else panic("they're allowed") }

test "the first purchase is a tenth off, rounded down, and moves the prices as usual" {
  expect fresh.usual_quote(fjorland(20)) == 445_37 and fresh.quote(fjorland(20)) == 400_84
  backed = after([fjorland(20)])
  expect backed.cash == 599_16 and backed.saving == 44_53 and backed.price(:fjorland) == 23_57
  expect backed.quote(Order { country: :elsinia, change: 20 }) == 108_38
}

test "the cash need only cover the reduced cost, and a refusal doesn't use the offer" {
  var played = fresh
  expect played.trade(fjorland(46)) fails Refusal.too_dear
  expect played.trade(fjorland(-1)) fails Refusal.too_few_held
  expect played.affordable(:fjorland, played.cash) == 45
  played.trade(fjorland(45))
  expect played.cash == 4_32 and played.saving == 110_63
}

test "there's no offer after the first jury, or in an earlier edition" {
  var late = fresh
  late.hear(secrets.ballots[0])
  expect late.quote(fjorland(20)) == 908_91
  expect Game(Night(7, edition: :third).opening).quote(fjorland(20)) == 445_37
}

test "selling straight back returns the discount, loses the two fees, and doesn't renew the offer" {
  sold = after([fjorland(20), fjorland(-20)])
  expect sold.cash == 1000_00 - 2 * 8_74 and sold.saving == 0
  expect sold.quote(fjorland(20)) == 445_37
}

test "tickets that had no discount, and any after the first jury, sell as usual" {
  elsinia = Order { country: :elsinia, change: 5 }
  var played =
    after([fjorland(20), fjorland(5), elsinia, fjorland(-5), Order { ..elsinia, change: -5 }])
  expect played.saving == 44_53
  played.hear(secrets.ballots[0])
  expect played.quote(fjorland(-20)) == played.usual_quote(fjorland(-20))
}

test "a discount is given back only once" {
  once = after([fjorland(20), fjorland(-10)])
  expect once.saving == after([fjorland(10)]).saving
  expect after([fjorland(20), fjorland(-10), fjorland(10), fjorland(-10)]).saving == once.saving
}

test "buying extra tickets to sell them straight back is worse than buying fewer" {
  set_time_limit(120s)
  country = each(Country.all)
  most = fresh.affordable(country, fresh.cash)
  for bought in [2, most / 2, most] {
    for kept in [1, bought / 2, bought - 1] {
      resold = after([Order { country, change: bought }, Order { country, change: kept - bought }])
      expect resold.cash < after([Order { country, change: kept }]).cash
    }
  }
}

test "going all in and hedging at once doesn't cash the discount" {
  set_time_limit(120s)
  country = each(Country.all)
  backed = after([Order { country, change: fresh.affordable(country, fresh.cash) }])
  expect backed.after(Hedge(backed).plan(100)) is some(hedged) and hedged.worst_profit() < 0
}
