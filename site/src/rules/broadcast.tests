import ./night { Night }

fn ranked(shown: [Row]) -> List<Country> {
  shown.sorted_by(row => row.place).map(row => row.country)
}

test "the places on screen are the official standings, with ties broken the same way" {
  secrets = Night(each(1..=5))
  var played = Game(secrets.opening)
  for ballot in secrets.ballots {
    as_read_out = ranked(rows(played, Reading(ballot, awards.size)))
    played.hear(ballot)
    expect as_read_out == played.board.standings()
    expect ranked(rows(played, none)) == played.board.standings()
  }
}
