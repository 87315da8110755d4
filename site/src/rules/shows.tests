import ./samples { show_after }

test "betting closes when a jury is called, and opens only when the game has heard it" {
  var show = Show(7)
  order = Order { country: :fjorland, change: 5 }
  expect show.call_next() and not show.call_next()
  for _ in 0..=awards.size {
    expect not show.trade([order])
    show.read_next_award()
  }

  show.finish_reading()
  expect show.trade([order]) and show.play.trades.map(trade => trade.rounds) == [1]
}

test "there's no thirteenth jury" {
  var show = show_after(7, 0, :second)
  for _ in 0..12 {
    expect show.call_next()
    show.finish_reading()
  }

  expect not show.call_next() and show.play.board.winner() == :fjorland
}

test "betting closes for each of the six calls, whose awards are read one at a time" {
  set_time_limit(120s)
  var show = show_after(7, 12, :third)
  for calls in 0..6 {
    order = Order { country: show.play.board.contenders()[0], change: 1 }
    expect show.trade([order]) and show.call_next() and not show.call_next()
    for named in [0, 1, 2, 2] {
      expect broadcast.televotes(show.play, show.speaking)
        == show.secrets.televotes[..2 * calls + named]
      expect not show.trade([order])
      show.read_next_award()
    }

    show.finish_reading()
  }

  expect show.play.trades.map(trade => trade.rounds) == [12, 13, 14, 15, 16, 17]
  expect not show.call_next() and show.play.board.is_final()
}
