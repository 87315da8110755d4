import ./night { Night }

fn ranked(shown: [Row]) -> List<Country> {
  shown.sorted_by(row => row.place).map(row => row.country)
}

test "the places on screen are the official standings, with ties broken the same way" {
  set_time_limit(120s)

  // Night 10 ends in a tie.
  secrets = Night(each(1, 2, 3, 4, 5, 10), edition: :third)
  var played = Game(secrets.opening)
  for ballot in secrets.ballots {
    as_read_out = ranked(rows(played, :jury(Reading(ballot, awards.size))))
    played.hear(ballot)
    expect as_read_out == played.board.standings()
    expect ranked(rows(played, none)) == played.board.standings()
  }

  while secrets.call_after(played.board.televotes.size) is some(call) {
    as_read_out = ranked(rows(played, :viewers([call.lower, call.higher])))
    played.hear_call(call)
    expect as_read_out == played.board.standings()
    expect ranked(rows(played, none)) == played.board.standings()
  }
}
