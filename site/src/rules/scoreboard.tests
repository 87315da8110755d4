import ./samples { even_board, vote }

test "points add up, and nobody has won until the last jury has voted" {
  var board = even_board()
  vote(edit board, 11, [:corvenna])
  expect board.points(:corvenna) == 120 and board.twelves(:corvenna) == 10
  expect board.winner() is none and board.next_jury() == :lumeria
  vote(edit board, 1, [:corvenna])
  expect board.winner() == :corvenna and board.contenders() == [:corvenna]
  expect board.standings()[..3] == [:corvenna, :aldmark, :brisavia]
}

test "a country can't count on its own jury to catch up" {
  var board = even_board()
  vote(edit board, 10, [:aldmark, :lumeria])
  vote(edit board, 1, [:lumeria, :aldmark])
  expect (board.points(:aldmark), board.points(:lumeria)) == (118, 114)
  expect not board.can_win(:lumeria)
}

test "a tie goes to the country with more twelves" {
  var board = even_board()
  vote(edit board, 2, [])
  vote(edit board, 6, [:brisavia, :aldmark])
  vote(edit board, 2, [:aldmark, :brisavia])
  vote(edit board, 2, [:aldmark, :corvenna, :brisavia])
  expect board.points(:aldmark) == 120 and board.points(:brisavia) == 120
  expect board.winner() == :brisavia
}

test "a country that can only draw level is out if it has too few twelves" {
  var board = even_board()
  vote(edit board, 10, [:aldmark, :brisavia])
  vote(edit board, 1, [:brisavia, :corvenna, :aldmark])
  expect board.points(:aldmark) - board.points(:brisavia) == 12
  expect not board.can_win(:brisavia)
}

test "a country that can only draw level is still in the race if it would win the tie" {
  var board = even_board()
  vote(edit board, 8, [:brisavia, :aldmark])
  vote(edit board, 3, [:aldmark, :corvenna, :drumlia, :elsinia, :fjorland, :galdova, :brisavia])
  expect board.points(:aldmark) - board.points(:brisavia) == 12
  expect board.can_win(:brisavia)
}

test "a tie in twelves too goes to the country that sang first" {
  var board = even_board()
  vote(edit board, 7, [:brisavia, :aldmark])
  vote(edit board, 5, [:aldmark, :brisavia])
  expect board.points(:aldmark) == board.points(:brisavia)
  expect board.twelves(:aldmark) == board.twelves(:brisavia)
  expect board.winner() == :aldmark
}
