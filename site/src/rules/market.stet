// The bookmaker, who quotes a price for any number of tickets.
//
// It follows Hanson's logarithmic market scoring rule. Every set of tickets has one value, and a
// trade costs the difference that it makes to that value, plus a fee. So no path that leads back to
// the same tickets can make money.
import ./countries { Country, Tally }
import ./forecast { Chances }

// All money is counted in hundredths of a note.
pub const note = 100
pub const payout = 100 * note
pub const fee_percent = 2

// Buying this many tickets multiplies a country's odds by e.
const depth = 100.0

// `change` is how many tickets to buy, and is negative for a sale.
pub data Order { country: Country, change: Int }

pub fn Order.applied_to(self, tickets: Tally) -> Tally {
  var after = tickets
  after[Int(@country)] += @change
  after
}

// What the player pays for an order. It's negative if the player is paid.
pub fn charge(chances: Chances, tickets: Tally, order: Order) -> Int {
  claim result >= value(chances, order.applied_to(tickets)) - value(chances, tickets)
  claim if order.change > 0 { result >= order.change }

  difference = value(chances, order.applied_to(tickets)) - value(chances, tickets)
  with_fee = difference + (difference.abs() * fee_percent).ceil_div(100)

  // No ticket is free, however long its odds are.
  if order.change > 0 { max(with_fee, order.change) } else { with_fee }
}

// What a set of tickets is worth to the bookmaker, before any fee.
pub fn value(chances: Chances, tickets: Tally) -> Int {
  claim never panics

  to_money(F64(largest_holding(chances, tickets)) + depth * weights(chances, tickets).sum().ln())
}

// The going price of each country's ticket. Apart from rounding, they add up to one payout.
pub fn prices(chances: Chances, tickets: Tally) -> Tally {
  shares = weights(chances, tickets)
  var going = [0; 12]
  for index, share in shares { going[index] = to_money(share / shares.sum()) }
  going
}

// These are relative to the largest holding, so that no power of e overflows.
fn weights(chances: Chances, tickets: Tally) -> [F64; 12] {
  largest = largest_holding(chances, tickets)
  var weighted = chances
  for index, chance in chances {
    if chance > 0.0 {
      weighted[index] *= ((F64(tickets[index]) - F64(largest)) / depth).exp()
    }
  }

  weighted
}

// Tickets on a country that's out are ignored, or a heap of them would round every weight to zero.
fn largest_holding(chances: Chances, tickets: Tally) -> Int {
  var largest = 0
  for index, chance in chances {
    if chance > 0.0 { largest = max(largest, tickets[index]) }
  }

  largest
}

fn to_money(payouts: F64) -> Int { (payouts * F64(payout)).round().to_int_clamped() }
