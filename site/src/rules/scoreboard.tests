import ./samples {
  board_after, call_for, ends_in_a_tie, even_board, leader_goes_out, record_calls, vote,
}

test "points add up, and nobody has won until the last jury has voted" {
  var board = even_board()
  vote(edit board, 11, [:corvenna])
  expect board.points(:corvenna) == 120 and board.twelves(:corvenna) == 10
  expect board.winner() is none and board.next_jury() == :lumeria
  vote(edit board, 1, [:corvenna])
  expect board.winner() == :corvenna and board.contenders() == [:corvenna]
  expect board.standings()[..3] == [:corvenna, :aldmark, :brisavia]
}

test "a country can't count on its own jury to catch up" {
  var board = even_board()
  vote(edit board, 10, [:aldmark, :lumeria])
  vote(edit board, 1, [:lumeria, :aldmark])
  expect (board.points(:aldmark), board.points(:lumeria)) == (118, 114)
  expect not board.can_win(:lumeria)
}

test "a tie goes to the country with more twelves" {
  var board = even_board()
  vote(edit board, 2, [])
  vote(edit board, 6, [:brisavia, :aldmark])
  vote(edit board, 2, [:aldmark, :brisavia])
  vote(edit board, 2, [:aldmark, :corvenna, :brisavia])
  expect board.points(:aldmark) == 120 and board.points(:brisavia) == 120
  expect board.winner() == :brisavia
}

test "a country that can only draw level is out if it has too few twelves" {
  var board = even_board()
  vote(edit board, 10, [:aldmark, :brisavia])
  vote(edit board, 1, [:brisavia, :corvenna, :aldmark])
  expect board.points(:aldmark) - board.points(:brisavia) == 12
  expect not board.can_win(:brisavia)
}

test "a country that can only draw level is still in the race if it would win the tie" {
  var board = even_board()
  vote(edit board, 8, [:brisavia, :aldmark])
  vote(edit board, 3, [:aldmark, :corvenna, :drumlia, :elsinia, :fjorland, :galdova, :brisavia])
  expect board.points(:aldmark) - board.points(:brisavia) == 12
  expect board.can_win(:brisavia)
}

test "a tie in twelves too goes to the country that sang first" {
  var board = even_board()
  vote(edit board, 7, [:brisavia, :aldmark])
  vote(edit board, 5, [:aldmark, :brisavia])
  expect board.points(:aldmark) == board.points(:brisavia)
  expect board.twelves(:aldmark) == board.twelves(:brisavia)
  expect board.winner() == :aldmark
}

test "the televote is read from the bottom of the juries' standings, and nobody has won before it" {
  board = board_after(7, 12)
  order = running_order(board.ballots)
  expect order == [
    :jorvania, :halcyra, :kestria, :drumlia, :brisavia, :corvenna, :lumeria, :istrel, :galdova,
    :aldmark, :elsinia, :fjorland,
  ]
  expect order.map(country => board.points(country))
    == [20, 28, 32, 41, 43, 60, 62, 62, 68, 79, 98, 103]
  expect board.winner() is none and board.contenders() == Country.all
}

test "while juries remain, a country is out once its twelves and 120 more would fall short" {
  var board = even_board(edition: :third)
  vote(edit board, 11, [:lumeria])

  // Lumeria's own jury is last. Kestria has nothing, so it can just draw level, and win the tie.
  expect (board.points(:lumeria), board.points(:kestria)) == (132, 0) and board.can_win(:kestria)
  vote(edit board, 1, [])
  expect not board.can_win(:kestria)
}

test "after the last jury, a country is out if someone must pass it, though it could pass the leader" {
  expect board_after(16, 11).contenders() == Country.all
  board = board_after(16, 12)
  expect Country.all.filter(country => not board.can_win(country)) == [:istrel]
  expect board.points(:istrel) == 11 and board.points(board.leader()) < 131
}

test "a leader can be out, and the highest total wins" {
  var board = board_after(7, 12)
  record_calls(edit board, 4, leader_goes_out)
  expect board.leader() == :istrel and board.points(:istrel) == 132
  expect board.contenders() == [:aldmark, :elsinia, :fjorland, :galdova]
  expect board.viewer_points(:jorvania) == 0 and board.viewer_points(:galdova) is none
  record_calls(edit board, 1, leader_goes_out)
  expect board.leader() == :galdova and board.points(:galdova) == 188
  expect board.contenders() == [:elsinia, :fjorland] and board.winner() is none
  record_calls(edit board, 1, leader_goes_out)
  expect board.winner() == :elsinia and board.contenders() == [:elsinia]
  expect (board.points(:elsinia), board.jury_points(:elsinia)) == (198, 98)
  expect Country.all.sum(country => board.points(country)) == 1366
}

test "a tie goes to more televote points, before twelves" {
  var board = board_after(7, 12)
  record_calls(edit board, 5, ends_in_a_tie)
  expect board.contenders() == [:fjorland, :galdova]
  record_calls(edit board, 1, ends_in_a_tie)
  expect board.winner() == :galdova and board.standings()[1] == :elsinia
  expect board.points(:galdova) == 168 and board.points(:elsinia) == 168
  expect board.twelves(:elsinia) > board.twelves(:galdova)
}

test "a call can't come early, go out of turn, or give an award that isn't left" {
  var board = board_after(7, 12)
  first = call_for(board, leader_goes_out)
  expect board.is_next(first)
    and not board.is_next(Call { lower: first.higher, higher: first.lower })
  expect not board_after(7, 11).is_next(first)
  expect not board_after(7, 12, edition: :second).is_next(first)
  board.record_call(first)
  for (lower, higher) in [(0, 20), (20, 10), (20, 20), (110, 20)] {
    expect not board.is_next(call_for(board, [0, 10, lower, higher]))
  }
}
