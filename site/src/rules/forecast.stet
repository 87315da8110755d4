// Each country's chance of winning, as someone who sees only the scoreboard would judge it.
import random
import ./ballots { Ballot, awards }
import ./countries { Country }
import ./lineup { Lineup, surprise_spread, taste_spread, viewer_taste_spread }
import ./scoreboard { Scoreboard, rank }
import ./televote

const trials = 1000

// A country that wins no trial, but could still win, is counted as winning this many.
const benefit_of_the_doubt = 1.0

// How far the song with each award typically lies above a jury's average, in standard deviations.
const award_scores = [-1.06, -0.73, -0.46, -0.22, 0.0, 0.22, 0.46, 0.73, 1.06, 1.59]
const no_award_score = -1.59

// The standard deviation of one jury's marks, from all four of their parts.
const mark_spread = 122.0

// A chance for each country, at the index `Int(country)`. They add up to 1.
pub type Chances = [F64; 12]

// What the votes so far suggest about one song's surprise.
data Belief { mean: F64, spread: F64 }

// Plays out the rest of the voting many times, and counts the winners. The seed is fixed, so that
// the same scoreboard always has the same forecast.
pub fn forecast(board: Scoreboard) -> Chances {
  beliefs = Country.all.map(singer => belief_about(singer, board))
  var rng = random.new(0), wins = [0.0; 12]
  for country in board.contenders() { wins[Int(country)] = benefit_of_the_doubt }

  outlook = Outlook(board)
  for _ in 0..trials {
    surprises = beliefs.map(belief => belief.mean + belief.spread * rng.normal())
    wins[Int(outlook.imagine_winner(surprises, edit rng))] += 1.0
  }

  total = F64(trials) + benefit_of_the_doubt * F64(outlook.contenders.size)
  for edit share in wins { share /= total }
  wins
}

// This is Bayes's rule for a normal mean. Each jury gives one noisy reading of the surprise, and
// the belief that there's none counts as a few readings of zero.
fn belief_about(singer: Country, board: Scoreboard) -> Belief {
  ratio = taste_spread / surprise_spread
  var readings = ratio * ratio, sum = 0.0
  for ballot in board.ballots {
    if ballot.jury == singer { continue }
    readings += 1.0
    sum += unexplained_mark(singer, ballot, board.lineup)
  }

  Belief { mean: sum / readings, spread: taste_spread / readings.sqrt() }
}

// How much more a jury liked a song than the press and its friendships would explain.
fn unexplained_mark(singer: Country, ballot: Ballot, songs: Lineup) -> F64 {
  rivals = Country.all.filter(country => country != ballot.jury)
  average = F64(rivals.sum(rival => songs.expected_mark(ballot.jury, rival))) / F64(rivals.size)
  score = ballot.recipients.find(singer).map(place => award_scores[place]) else no_award_score
  average + score * mark_spread - F64(songs.expected_mark(ballot.jury, singer))
}

data Mark { singer: Country, value: F64 }

// What every trial starts from. `expected` has a list of marks for each jury that's waiting, and
// `unread` has the viewers' mark for each country that's still to get one of `awards_left`.
data Outlook {
  forecasts_twelves: Bool,
  points: List<Int>,
  from_viewers: List<Int>,
  twelves: List<Int>,
  contenders: List<Country>,
  expected: List<List<Mark>>,
  unread: List<Mark>,
  awards_left: List<Int>,
}

fn Outlook.new(board: Scoreboard) -> Outlook {
  songs = board.lineup
  unread =
    Country.all.filter(singer => songs.has_televote() and board.viewer_points(singer) is none)
  Outlook {
    forecasts_twelves: songs.forecasts_twelves(),
    points: Country.all.map(country => board.points(country)),
    from_viewers: Country.all.map(country => board.viewer_points(country) else 0),
    twelves: Country.all.map(country => board.twelves(country)),
    contenders: board.contenders(),
    expected: board.waiting.map(jury => expected_marks(jury, songs)),
    unread: unread.map(singer => Mark { singer, value: F64(songs.expected_viewer_mark(singer)) }),
    awards_left: televote.awards_left(board.given()),
  }
}

fn expected_marks(jury: Country, songs: Lineup) -> List<Mark> {
  rivals = Country.all.filter(country => country != jury)
  rivals.map(singer => Mark { singer, value: F64(songs.expected_mark(jury, singer)) })
}

fn Outlook.imagine_winner(self, surprises: [F64], edit rng: random.Rng) -> Country {
  var totals = copy @points, twelves = copy @twelves
  for expected in @expected {
    var marks = copy expected
    for edit mark in marks {
      mark.value += surprises[Int(mark.singer)] + taste_spread * rng.normal()
    }

    marks.sort_with((a, b) => a.value < b.value)
    for place, mark in marks[1..] { totals[Int(mark.singer)] += awards[place] }
    if @forecasts_twelves { twelves[Int(marks[marks.size - 1].singer)] += 1 }
  }

  var from_viewers = copy @from_viewers, viewer_marks = copy @unread
  for edit mark in viewer_marks {
    mark.value += surprises[Int(mark.singer)] + viewer_taste_spread * rng.normal()
  }

  viewer_marks.sort_with((a, b) => a.value > b.value)
  for place, mark in viewer_marks {
    from_viewers[Int(mark.singer)] = @awards_left[place]
    totals[Int(mark.singer)] += @awards_left[place]
  }

  @contenders.min_by(country => {
    rank(country, totals[Int(country)], from_viewers[Int(country)], twelves[Int(country)])
  }) else panic("someone can always win")
}
