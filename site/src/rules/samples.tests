// Simple contests for the other tests to use.
import ./ballots { Ballot }
import ./countries { Country }
import ./lineup { Lineup }
import ./scoreboard { Scoreboard }

// The press can't tell the songs apart, nobody has friends, and the juries go in order.
pub fn even_board() -> Scoreboard {
  Scoreboard(Lineup { press: [3; 12], friendships: [] }, [0; 12])
}

// The next jury's ballot, if it likes `favorites` best and the rest in alphabetical order.
pub fn ballot_for(board: Scoreboard, favorites: [Country]) -> Ballot {
  var marks = [0; 12]
  for country in Country.all {
    marks[Int(country)] = -(favorites.find(country) else (12 + Int(country)))
  }

  Ballot(board.next_jury() else panic("every jury has voted"), marks)
}

pub fn vote(edit board: Scoreboard, juries: Int, favorites: [Country]) {
  for _ in 0..juries { board.record(ballot_for(board, favorites)) }
}
