import ./samples { board_after }

test "each source is right about as often as the page says" {
  set_time_limit(120s)
  var right = [0; 5]
  for number in 1..=1000 {
    secrets = Night(number, edition: :third)
    for rumor in rumors_for(secrets) {
      if rumor.is_true(secrets) { right[Int(rumor.source)] += 1 }
    }
  }

  // Luck alone moves each count by 10 to 15.
  for source in Source.all { expect (right[Int(source)] - 100 * source.tenths).abs() < 40 }
}

test "the songs are different, and the leak is of a jury that's still to come" (
  number: night.NightNumber,
) {
  secrets = Night(number)
  told = rumors_for(secrets)
  expect Set.of(told[..3].map(rumor => rumor.subject)).size == 3
  expect secrets.ballots[told[3].juries..].any(
    ballot => told[3].story == :gets_twelve_from(ballot.jury)
  )
}

test "a televote adds a fifth rumor, about the juries' top two, and leaves the other four" (
  number: night.NightNumber,
) {
  told = rumors_for(Night(number, edition: :third))
  expect told.size == 5 and told[..4] == rumors_for(Night(number, edition: :second))
  :outpolls(rival) = told[4].story else panic("it's about the viewers")
  expect Set.of([told[4].subject, rival]) == Set.of(board_after(number, 12).standings()[..2])
  expect told[4].source == :operator and told[4].juries == 12

  ended = board_after(number, 18)
  gains =
    [told[4].subject, rival].map(country => ended.points(country) - ended.jury_points(country))
  expect told[4].is_true(Night(number, edition: :third)) == (gains[0] > gains[1])
}
