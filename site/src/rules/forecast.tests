import ./countries { Border }
import ./night { Night, NightNumber }
import ./samples { board_after, even_board, vote }

test "songs that nobody can tell apart have about the same chance" {
  expect forecast(even_board()).all(chance => 0.06 < chance < 0.11)
}

test "stars and friends raise a chance before any jury has voted" {
  var press: [lineup.Stars; 12] = [3; 12]
  press[Int(Country.galdova)] = 5
  friendships: List<Border> = [
    Border { one: :aldmark, other: :elsinia },
    Border { one: :elsinia, other: :kestria },
  ]
  chances = forecast(Scoreboard(Lineup { press, friendships }, [0; 12]))
  expect chances[Int(Country.galdova)] > 0.15 and chances[Int(Country.elsinia)] > 0.11
}

test "twelve points from a friend say less about a song than twelve from a stranger" {
  friendships: List<Border> = [Border { one: :aldmark, other: :elsinia }]
  var friendly = Scoreboard(Lineup { press: [3; 12], friendships }, [0; 12]), neutral = even_board()
  vote(edit friendly, 1, [:elsinia])
  vote(edit neutral, 1, [:elsinia])
  expect 0.0 < belief_about(:elsinia, friendly).mean < belief_about(:elsinia, neutral).mean
}

test "chances add up to 1, and only a country that's out has none" {
  played = Night(each(1..=3))
  var board = copy played.opening
  for ballot in played.ballots {
    board.record(ballot)
    chances = forecast(board)
    expect (chances.sum() - 1.0).abs() < 1e-9
    expect Country.all.all(country => (chances[Int(country)] > 0.0) == board.can_win(country))
  }
}

test "a country that would win on the tiebreak isn't priced as hopeless" {
  // Kestria leads by 12 points and one twelve, and its own jury is last. If that gives Drumlia the
  // twelve, as it would about one time in eight, Drumlia wins by the alphabet.
  expect 0.08 < forecast(board_after(54, 11, edition: :second))[Int(Country.drumlia)] < 0.16
}

// One trial, played out with real ballots on a real scoreboard.
fn play_out(take board: Scoreboard, surprises: [F64], edit rng: random.Rng) -> Country {
  var rest = board
  while rest.next_jury() is some(jury) {
    var marks = [0; 12]
    for singer in Country.all.filter(country => country != jury) {
      luck = surprises[Int(singer)] + taste_spread * rng.normal()
      mark = F64(rest.lineup.expected_mark(jury, singer)) + luck
      marks[Int(singer)] = (mark * 1e12).to_int() else panic("a mark is finite")
    }

    rest.record(Ballot(jury, marks))
  }

  rest.winner() else panic("every jury has voted")
}

type Juries = Int where 0 <= it <= 12

test "each trial has the winner that the scoreboard would name" (
  number: NightNumber,
  juries: Juries,
) {
  set_time_limit(120s)
  board = board_after(number, juries, edition: :second)
  outlook = Outlook(board)
  surprises = Night(number).surprises.map(surprise => F64(surprise))
  var rng = random.new(number), twin = random.new(number)
  for _ in 0..50 {
    expect outlook.imagine_winner(surprises, edit rng) == play_out(board, surprises, edit twin)
  }
}

test "with four juries to go, the favorite wins about as often as the forecast says" {
  set_time_limit(120s)
  var promised = 0.0, won = 0.0
  for number in 1..=200 {
    played = Night(number)
    var board = copy played.opening
    for ballot in played.ballots[..8] { board.record(ballot) }
    chances = forecast(board)
    best = chances.max() else 0.0
    for ballot in played.ballots[8..] { board.record(ballot) }
    promised += best
    if chances[Int(board.leader())] == best { won += 1.0 }
  }

  // Luck alone moves the count by about 6.
  expect (promised - won).abs() < 12.0
}
