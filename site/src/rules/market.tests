// Aldmark has an even chance, Lumeria is out, and the other ten have one chance in twenty.
const sample: Chances = [0.5, 0.05, 0.05, 0.05, 0.05, 0.05, 0.05, 0.05, 0.05, 0.05, 0.05, 0.0]
const nothing: Tally = [0; 12]

test "ten tickets at even odds cost 512.49 and a fee, and sell for that less a fee" {
  // 10,000 × ln(0.5 + 0.5 × e^0.1) is 512.49, and 2% of that rounds up to 10.25.
  purchase = Order { country: :aldmark, change: 10 }
  expect charge(sample, nothing, purchase) == 522_74
  expect charge(sample, purchase.applied_to(nothing), Order { ..purchase, change: -10 }) == -502_24
}

test "buying raises a country's price, and lowers the others" {
  expect prices(sample, nothing)[..2] == [50_00, 5_00]
  held = Order { country: :aldmark, change: 100 }.applied_to(nothing)
  expect prices(sample, held)[..2] == [73_11, 2_69]
}

test "a heap of tickets on a country that's out moves no price" {
  heap = Order { country: :lumeria, change: 1_000_000 }.applied_to(nothing)
  expect prices(sample, heap) == prices(sample, nothing) and value(sample, heap) == 0
}

test "a ticket costs something even when its price rounds to nothing" {
  heap = Order { country: :aldmark, change: 5000 }.applied_to(nothing)
  expect charge(sample, heap, Order { country: :istrel, change: 7 }) == 7
}

test "tickets are worth between the least and the most that they could pay" (counts: [u16; 12]) {
  var tickets = nothing
  for index, count in counts { tickets[index] = count }
  paid = tickets[..11].map(count => count * payout).sorted()
  expect paid[0] <= value(sample, tickets) <= paid[10]
  expect (prices(sample, tickets).sum() - payout).abs() <= 6
}
