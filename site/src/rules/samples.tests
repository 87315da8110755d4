// Simple contests for the other tests to use.
import ./ballots { Ballot }
import ./countries { Country }
import ./diary { Diary }
import ./lineup { Edition, Lineup }
import ./night { Night, NightNumber }
import ./scoreboard { Scoreboard, calls_among, jury_count }
import ./shows { Show }
import ./televote { Award, Call }

// The press can't tell the songs apart, nobody has friends, and the juries go in order. Unless
// it's asked for, there's no televote.
pub fn even_board(edition: Edition = :second) -> Scoreboard {
  Scoreboard(Lineup { press: [3; 12], friendships: [], edition }, [0; 12])
}

// The next jury's ballot, if it likes `favorites` best and the rest in alphabetical order.
pub fn ballot_for(board: Scoreboard, favorites: [Country]) -> Ballot {
  var marks = [0; 12]
  for country in Country.all {
    marks[Int(country)] = -(favorites.find(country) else (12 + Int(country)))
  }

  Ballot(board.next_jury() else panic("every jury has voted"), marks)
}

pub fn vote(edit board: Scoreboard, juries: Int, favorites: [Country]) {
  for _ in 0..juries { board.record(ballot_for(board, favorites)) }
}

pub fn board_after(number: NightNumber, rounds: Int, edition: Edition = :third) -> Scoreboard {
  played = Night(number, edition: edition)
  var board = copy played.opening
  for ballot in played.ballots[..min(rounds, jury_count)] { board.record(ballot) }
  record_calls(edit board, calls_among(rounds), played.televotes.map(award => award.points))
  board
}

// A night in progress, after this many rounds with no trades.
pub fn show_after(number: NightNumber, rounds: Size, edition: Edition) -> Show {
  saved = Diary { number, rounds_called: rounds, trades: [], edition }
  Show.resumed(saved) else panic("the night has that many rounds")
}

// Two made-up televotes for night 7, from the bottom of the juries' standings to the top. In the
// first, Galdova leads before the last call but can't win. In the second, it ties with Elsinia.
pub const leader_goes_out = [0, 10, 20, 30, 40, 50, 60, 70, 120, 90, 100, 80]
pub const ends_in_a_tie = [120, 90, 80, 0, 10, 20, 30, 40, 100, 50, 70, 60]

// The next call, if the whole televote is to be `ending`.
pub fn call_for(board: Scoreboard, ending: [Int]) -> Call {
  (order, turn) = (scoreboard.running_order(board.ballots), board.televotes.size)
  Call {
    lower: Award { country: order[turn], points: ending[turn] },
    higher: Award { country: order[turn + 1], points: ending[turn + 1] },
  }
}

pub fn record_calls(edit board: Scoreboard, calls: Int, ending: [Int]) {
  for _ in 0..calls { board.record_call(call_for(board, ending)) }
}
