// Proofs that join the record, the ranking and the race. None of this is run.
part of scoreboard

pub proof fn each_viewer_award_goes_to_one_country(board: Scoreboard, points: Int) {
  require board.lineup.has_televote() and board.is_final()
  require points == 120 or (0 <= points <= 100 and points % 10 == 0)
  claim any country: Country {
    every other: Country { (board.viewer_points(other) == points) == (other == country) }
  }

  pigeonhole(board.given(), given => given, televote.viewer_awards)
  if board.given().find(points) is some(turn) {
    recipient = running_order(board.ballots)[turn]
    prove every other: Country {
      (board.viewer_points(other) == points) == (other == recipient)
    } by {
      awards_follow_the_turns(board, other)
    }
  }
}

// So winning an ending, as televote.stet has it, is the same as being named the winner here.
pub proof fn only_the_winner_is_left(board: Scoreboard, country: Country) {
  claim if board.winner() is some(winner) { board.can_win(country) == (country == winner) }

  if board.is_final() and board.has_reached_televote() {
    by_turn = points_by_turn(board.ballots)
    turn = turn_of(board.ballots, country)
    unfold televote.wins_some_ending(by_turn, board.given(), turn)
    prove if board.can_win(country) { televote.wins(by_turn, board.given(), turn) }
    awards_follow_the_turns(board, country)
  }
}

proof fn awards_follow_the_turns(board: Scoreboard, country: Country) {
  claim board.viewer_points(country) == board.given().get(turn_of(board.ballots, country))
}

proof fn a_contender_is_within_120(board: Scoreboard, country: Country) {
  claim if board.has_reached_televote() and board.can_win(country) {
    every rival: Country { board.jury_points(country) + 120 >= board.jury_points(rival) }
  }

  by_turn = points_by_turn(board.ballots)
  televote.a_winner_is_within_120(by_turn, board.given(), turn_of(board.ballots, country))
  prove every rival: Country {
    by_turn[turn_of(board.ballots, rival)] == board.jury_points(rival)
  }
}

proof fn the_last_leader_can_win(board: Scoreboard) {
  claim if board.is_final() { board.can_win(board.leader()) }

  if board.is_final() and board.has_reached_televote() {
    by_turn = points_by_turn(board.ballots)
    turn = turn_of(board.ballots, board.leader())
    awards_follow_the_turns(board, board.leader())
    prove every at in 0..12 {
      rival = running_order(board.ballots)[at]
      board.viewer_points(rival) == board.given()[at] and board.jury_points(rival) == by_turn[at]
    }

    prove televote.wins(by_turn, board.given(), turn)
  }
}
