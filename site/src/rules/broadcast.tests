import ./night { Night }
import ./samples { board_after, leader_goes_out, record_calls }

fn ranked(shown: [Row]) -> List<Country> {
  shown.sorted_by(row => row.place).map(row => row.country)
}

test "the places on screen are the official standings, with ties broken the same way" {
  set_time_limit(120s)

  // Night 10 ends in a tie.
  secrets = Night(each(1, 2, 3, 4, 5, 10), edition: :third)
  var played = Game(secrets.opening)
  for ballot in secrets.ballots {
    as_read_out = ranked(rows(played, :jury(Reading(ballot, awards.size))))
    played.hear(ballot)
    expect as_read_out == played.board.standings()
    expect ranked(rows(played, none)) == played.board.standings()
  }

  while secrets.call_after(played.board.televotes.size) is some(call) {
    as_read_out = ranked(rows(played, :viewers([call.lower, call.higher])))
    played.hear_call(call)
    expect as_read_out == played.board.standings()
    expect ranked(rows(played, none)) == played.board.standings()
  }
}

test "drawing level is enough to lead only for a country that would win the tie" {
  var board = board_after(7, 12)

  // Fjorland's 103 has nothing from the viewers yet.
  expect points_to_lead(board, [], :jorvania) == 83 and points_to_lead(board, [], :fjorland) == 0

  // Galdova's 188 has 120 from them.
  record_calls(edit board, 5, leader_goes_out)
  expect points_to_lead(board, board.televotes, :elsinia) == 91
}
