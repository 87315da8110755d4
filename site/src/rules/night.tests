import ./lineup { surprise_spread }
import ./samples { board_after }

test "a number always gives the same night, and the next number gives another" {
  expect Night(7) == Night(7)
  expect Night(7).ballots != Night(8).ballots and Night(7).televotes != Night(8).televotes
}

test "a night's ballots fill its scoreboard with 12 times 58 points" (number: NightNumber) {
  board = board_after(number, 12, edition: :second)
  expect board.is_final() and Country.all.sum(country => board.points(country)) == 696
}

test "a televote gives each award once, and leaves the rest of a night as it was" (
  number: NightNumber,
) {
  (night, before) = (Night(number, edition: :third), Night(number, edition: :second))
  expect night.ballots == before.ballots and night.surprises == before.surprises
  expect Lineup { ..night.opening.lineup, edition: :second } == before.opening.lineup
  expect before.televotes.is_empty()

  var board = board_after(number, 12)
  while night.call_after(board.televotes.size) is some(call) { board.record_call(call) }
  expect board.is_final() and Country.all.sum(country => board.points(country)) == 1366
  expect Country.all.filter_map(country => board.viewer_points(country)).sorted()
    == [0, 10, 20, 30, 40, 50, 60, 70, 80, 90, 100, 120]
}

test "the juries' winner loses on 40% to 60% of the first 300 nights" {
  set_time_limit(120s)
  upsets = List.filled_by(300, at => at + 1).count(number => {
    board_after(number, 18).winner() != board_after(number, 12).leader()
  })

  expect 120 <= upsets <= 180
}

test "the surprises have the spread that the market is told of" {
  spread = (F64(surprise_deck.sum(surprise => surprise * surprise)) / 12.0).sqrt()
  expect (spread - surprise_spread).abs() < 1.0
}

// The average award over 60 nights, among the juries and singers that `counts` picks.
fn average_award(counts: fn(Night, Country, Country) -> Bool) -> F64 {
  var given = List<Int>()
  for number in 1..=60 {
    night = Night(number)
    for ballot in night.ballots {
      for singer in Country.all {
        if singer != ballot.jury and counts(night, ballot.jury, singer) {
          given.push(ballot.points_for(singer))
        }
      }
    }
  }

  F64(given.sum()) / F64(given.size)
}

// If juries voted at random, each of these would be 58 / 11, or about 5.3.
test "juries favor friends and good songs" {
  expect average_award((night, jury, singer) => night.opening.lineup.are_friends(jury, singer))
    > 8.0
  expect average_award((night, _, singer) => night.opening.lineup.stars(singer) == 5) > 6.0
  expect average_award((night, _, singer) => night.surprises[Int(singer)] > 50) > 6.5
  expect average_award((night, _, singer) => night.surprises[Int(singer)] < -50) < 4.0
}

// The same for the viewers' awards, over 300 nights.
fn average_televote(counts: fn(Night, Country) -> Bool) -> F64 {
  var given = List<Int>()
  for number in 1..=300 {
    night = Night(number, edition: :third)
    for award in night.televotes {
      if counts(night, award.country) { given.push(award.points) }
    }
  }

  F64(given.sum()) / F64(given.size)
}

// If viewers voted at random, each of these would be 670 / 12, or about 56.
test "viewers favor good songs, and ignore friendships" {
  set_time_limit(120s)
  expect average_televote((night, singer) => night.opening.lineup.stars(singer) == 5) > 68.0
  expect average_televote((night, singer) => night.surprises[Int(singer)] > 50) > 80.0
  expect average_televote((night, singer) => night.surprises[Int(singer)] < -50) < 32.0

  // Luck alone moves this by about 1.
  popular = average_televote((night, singer) => night.opening.lineup.friends_of(singer).size >= 2)
  expect 53.0 < popular < 59.0
}

test "the public lineup gives no hint of a song's surprise" {
  var by_stars = [0; 6]
  for number in 1..=1000 {
    night = Night(number)
    for country in Country.all {
      by_stars[night.opening.lineup.stars(country)] += night.surprises[Int(country)]
    }
  }

  // Luck alone moves each sum by up to about 2,200.
  expect by_stars.all(sum => sum.abs() < 7000)
}

test "nor do the order of the juries or the friendships" {
  var by_turn = [0; 12], of_friends = 0
  for number in 1..=1000 {
    night = Night(number)
    for turn, jury in night.opening.waiting { by_turn[turn] += night.surprises[Int(jury)] }
    for border in night.opening.lineup.friendships {
      of_friends += night.surprises[Int(border.one)] + night.surprises[Int(border.other)]
    }
  }

  // Luck alone moves each turn's sum by about 1,400, and the friends' by about 4,700.
  expect by_turn.all(sum => sum.abs() < 4500) and of_friends.abs() < 15_000
}
