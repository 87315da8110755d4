// The bookmaker's welcome offer: a tenth off a night's first purchase, before the first jury.
//
// That's more than the fees for buying and selling, so selling straight back would make money. To
// stop that, a sale before the first jury gives back the discount on the tickets that it sells.
import ./countries { Country, Tally }
import ./forecast { Chances }
import ./market { Order }

// An offer is `taken` from the first purchase until the first jury. After that it's `over`, and
// the player keeps whatever it saved.
pub type Offer = open | taken(country: Country, saving: Int) | over

// What the offer takes off an order's usual charge. It's negative if a sale gives some back.
pub fn Offer.discount(self, chances: Chances, tickets: Tally, order: Order) -> Int {
  match self {
    :open if order.change > 0 => market.charge(chances, tickets, order) / 10
    :taken(country, saving) if order.country == country and order.change < 0 => {
      // The player keeps what a first purchase of just the remaining tickets would have saved.
      kept = Order { country, change: tickets[Int(country)] + order.change }
      earned = if kept.change > 0 { market.charge(chances, [0; 12], kept) / 10 } else { 0 }
      min(0, earned - saving)
    }
    else => 0
  }
}

// The offer once an order has been made, with this discount.
pub fn Offer.after(self, order: Order, discount: Int) -> Offer {
  match self {
    :open => :taken(order.country, discount)
    :taken(country, saving) => :taken(country, saving + discount)
    :over => :over
  }
}
