import ./countries { Border }
import ./lineup { Edition }
import ./night { Night, NightNumber }
import ./samples { board_after, even_board, record_calls, vote }

test "songs that nobody can tell apart have about the same chance" {
  expect forecast(even_board(edition: each(Edition.second, Edition.third)))
    .all(chance => 0.06 < chance < 0.11)
}

test "stars and friends raise a chance before any jury has voted" {
  var press: [lineup.Stars; 12] = [3; 12]
  press[Int(Country.galdova)] = 5
  friendships: List<Border> = [
    Border { one: :aldmark, other: :elsinia },
    Border { one: :elsinia, other: :kestria },
  ]
  chances = forecast(Scoreboard(Lineup { press, friendships, edition: :second }, [0; 12]))
  expect chances[Int(Country.galdova)] > 0.15 and chances[Int(Country.elsinia)] > 0.11

  // Friends count for less once the viewers have a say.
  diluted = forecast(Scoreboard(Lineup { press, friendships, edition: :third }, [0; 12]))
  expect diluted[Int(Country.galdova)] > 0.15
  expect diluted[Int(Country.brisavia)]
    < diluted[Int(Country.elsinia)]
    < chances[Int(Country.elsinia)]
}

test "twelve points from a friend say less about a song than twelve from a stranger" {
  friendships: List<Border> = [Border { one: :aldmark, other: :elsinia }]
  var friendly = Scoreboard(Lineup { press: [3; 12], friendships }, [0; 12]), neutral = even_board()
  vote(edit friendly, 1, [:elsinia])
  vote(edit neutral, 1, [:elsinia])
  expect 0.0 < belief_about(:elsinia, friendly).mean < belief_about(:elsinia, neutral).mean
}

test "chances add up to 1, and only a country that's out has none" {
  set_time_limit(120s)
  number = each(1..=3)
  (edition, last_round) = each((Edition.second, 12), (Edition.third, 18))
  for rounds in 1..=last_round {
    board = board_after(number, rounds, edition: edition)
    chances = forecast(board)
    expect (chances.sum() - 1.0).abs() < 1e-9
    expect Country.all.all(country => (chances[Int(country)] > 0.0) == board.can_win(country))
  }
}

test "a country that would win on the tiebreak isn't priced as hopeless" {
  // Kestria leads by 12 points and one twelve, and its own jury is last. If that gives Drumlia the
  // twelve, as it would about one time in eight, Drumlia wins by the alphabet.
  expect 0.08 < forecast(board_after(54, 11, edition: :second))[Int(Country.drumlia)] < 0.16
}

// One trial, played out with real ballots on a real scoreboard.
fn play_out(take board: Scoreboard, surprises: [F64], edit rng: random.Rng) -> Country {
  var rest = board
  while rest.next_jury() is some(jury) {
    var marks = [0; 12]
    for singer in Country.all.filter(country => country != jury) {
      luck = surprises[Int(singer)] + taste_spread * rng.normal()
      mark = F64(rest.lineup.expected_mark(jury, singer)) + luck
      marks[Int(singer)] = (mark * 1e12).to_int() else panic("a mark is finite")
    }

    rest.record(Ballot(jury, marks))
  }

  if not rest.is_final() {
    var marks = [0.0; 12]
    for singer in Country.all.filter(country => rest.viewer_points(country) is none) {
      luck = surprises[Int(singer)] + viewer_taste_spread * rng.normal()
      marks[Int(singer)] = F64(rest.lineup.stars(singer) * 22) + luck
    }

    unread = scoreboard.running_order(rest.ballots)[rest.televotes.size..].list()
    left = televote.awards_left(rest.given())
    ending = rest.given()
      + unread.map(singer => left[unread.count(other => marks[Int(other)] > marks[Int(singer)])])
    record_calls(edit rest, unread.size / 2, ending)
  }

  rest.winner() else panic("everyone has voted")
}

type Rounds = Int where 0 <= it <= 18

test "each trial has the winner that the scoreboard would name" (
  number: NightNumber,
  rounds: Rounds,
  has_televote: Bool,
) {
  set_time_limit(120s)
  board = if has_televote {
    board_after(number, rounds)
  } else {
    board_after(number, min(rounds, 12), edition: :second)
  }

  outlook = Outlook(board)
  surprises = Night(number).surprises.map(surprise => F64(surprise))
  var rng = random.new(number), twin = random.new(number)
  for _ in 0..50 {
    expect outlook.imagine_winner(surprises, edit rng) == play_out(board, surprises, edit twin)
  }
}

test "with four juries to go, the favorite wins about as often as the forecast says" {
  set_time_limit(120s)
  var promised = 0.0, won = 0.0
  for number in 1..=200 {
    played = Night(number, edition: :second)
    var board = copy played.opening
    for ballot in played.ballots[..8] { board.record(ballot) }
    chances = forecast(board)
    best = chances.max() else 0.0
    for ballot in played.ballots[8..] { board.record(ballot) }
    promised += best
    if chances[Int(board.leader())] == best { won += 1.0 }
  }

  // Luck alone moves the count by about 6.
  expect (promised - won).abs() < 12.0
}

test "with a televote, the favorite wins about as often as the forecast says, at every stage" {
  set_time_limit(240s)
  rounds = each(0, 10, 12, 15, 16, 17)
  var promised = 0.0, won = 0.0
  for number in 1..=200 {
    chances = forecast(board_after(number, rounds))
    best = chances.max() else 0.0
    promised += best
    if chances[Int(board_after(number, 18).leader())] == best { won += 1.0 }
  }

  // Luck alone moves the count by 6 or 7.
  expect (promised - won).abs() < 14.0
}

test "prices allow for the televote from the start, and then for the awards that have gone" {
  fjorland = Int(Country.fjorland)
  expect forecast(board_after(7, 7, edition: :second))[fjorland] > 0.9
  expect forecast(board_after(7, 7))[fjorland] < 0.7

  // Galdova, fourth with the juries, needs one of the large awards.
  var small_left = board_after(7, 12), large_left = board_after(7, 12)
  record_calls(edit small_left, 4, [120, 100, 90, 80, 70, 60, 0, 10])
  record_calls(edit large_left, 4, [0, 10, 20, 30, 40, 50, 60, 70])
  expect forecast(small_left)[Int(Country.galdova)] == 0.0
  expect forecast(large_left)[Int(Country.galdova)] > 0.0
}
