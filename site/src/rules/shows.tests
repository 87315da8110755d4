test "betting closes when a jury is called, and opens only when the game has heard it" {
  var show = Show(7)
  order = Order { country: :fjorland, change: 5 }
  expect show.call_jury() and not show.call_jury()
  for _ in 0..=awards.size {
    expect not show.trade([order])
    show.read_next_award()
  }

  show.finish_reading()
  expect show.trade([order]) and show.play.trades.map(trade => trade.rounds) == [1]
}

test "there's no thirteenth jury" {
  var show = Show(7)
  for _ in 0..12 {
    expect show.call_jury()
    show.finish_reading()
  }

  expect not show.call_jury() and show.play.board.winner() == :fjorland
}
