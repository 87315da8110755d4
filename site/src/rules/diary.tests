fn fjorland(rounds: Int, change: Int) -> Entry { Entry { rounds, country: :fjorland, change } }

test "a save from the first version still gives the same cash and tickets" {
  saved = json.decode<Diary>(
    `{"number":7,"juries_called":3,"trades":[{"juries":0,"country":"fjorland","change":20},`
      + `{"juries":2,"country":"fjorland","change":-10}]}`
  )
  played = saved.replay() else panic("these trades were allowed")
  expect played.cash == 1412_26 and played.held(:fjorland) == 10 and played.board.ballots.size == 3
}

fn replayed(text: Str) -> Game {
  json.decode<Diary>(text).replay() else panic("it was allowed")
}

// A sum that changes with any chance or any award on the first sixty nights.
fn fingerprint(rounds: Int, last_fields: Str) -> Int {
  var sum = 0
  for number in 1..=60 {
    played = replayed(
      `{"trades":[],"juries_called":` + "{rounds}" + `,"number":` + "{number}{last_fields}}"
    )
    chances = played.earlier_chances.flat_map(round => round.map(chance => chance * 1e6))
    named = played.board.ballots.flat_map(ballot => ballot.recipients.map(country => Int(country)))
    for part in chances.map(chance => chance.to_int_clamped()) + named + played.board.given() {
      sum = (sum * 31 + part) % 1_000_000_007
    }
  }

  sum
}

// If this fails, people's saves would be repriced or refused. Make the change in a new Edition.
test "a saved night keeps its juries and its prices" {
  set_time_limit(240s)
  expect fingerprint(12, "") == 912_989_160
  expect fingerprint(12, `,"edition":"second"`) == 981_304_342
  expect fingerprint(18, `,"edition":"third"`) == 13_033_506
  expect fingerprint(18, `,"edition":"fourth"`) == 13_033_506
}

test "a diary is refused if its trades couldn't have been made" {
  (edition, last_round) = each((Edition.first, 12), (Edition.second, 12), (Edition.third, 18))
  impossible: List<List<Entry>> = [
    [fjorland(-1, 5)],
    [fjorland(last_round, 5)],
    [fjorland(Int.max_value(), 5)],
    [fjorland(2, 5), fjorland(0, 5)],
    [fjorland(0, 5), fjorland(1, -6)],
    [fjorland(0, 0)],
    [fjorland(0, 49)],
    [fjorland(0, Int.max_value())],
    [fjorland(0, Int.min_value())],
  ]
  for trades in impossible {
    expect Diary { number: 7, rounds_called: last_round, trades, edition }.replay() is none
  }
}
