test "each source is right about as often as the page says" {
  var right = [0; 4]
  for number in 1..=1000 {
    secrets = Night(number)
    for rumor in rumors_for(secrets) {
      if rumor.is_true(secrets) { right[Int(rumor.source)] += 1 }
    }
  }

  // Luck alone moves each count by 10 to 15.
  for source in Source.all { expect (right[Int(source)] - 100 * source.tenths).abs() < 40 }
}

test "the songs are different, and the leak is of a jury that's still to come" (
  number: night.NightNumber,
) {
  secrets = Night(number)
  told = rumors_for(secrets)
  expect Set.of(told[..3].map(rumor => rumor.subject)).size == 3
  expect secrets.ballots[told[3].juries..].any(
    ballot => told[3].story == :gets_twelve_from(ballot.jury)
  )
}
