fn fjorland(juries: Int, change: Int) -> Entry { Entry { juries, country: :fjorland, change } }

test "a save from the first version still gives the same cash and tickets" {
  saved = json.decode<Diary>(
    `{"number":7,"juries_called":3,"trades":[{"juries":0,"country":"fjorland","change":20},`
      + `{"juries":2,"country":"fjorland","change":-10}]}`
  )
  played = saved.replay() else panic("these trades were allowed")
  expect played.cash == 1412_26 and played.held(:fjorland) == 10 and played.board.ballots.size == 3
}

test "a diary is refused if its trades couldn't have been made" {
  impossible: List<List<Entry>> = [
    [fjorland(-1, 5)],
    [fjorland(12, 5)],
    [fjorland(Int.max_value(), 5)],
    [fjorland(2, 5), fjorland(0, 5)],
    [fjorland(0, 5), fjorland(1, -6)],
    [fjorland(0, 0)],
    [fjorland(0, 49)],
    [fjorland(0, Int.max_value())],
    [fjorland(0, Int.min_value())],
  ]
  for trades in impossible {
    expect Diary { number: 7, juries_called: 12, trades }.replay() is none
  }
}
