// The secrets of one night: how good the songs really are, and how everyone has voted.
// The code that sets prices never imports this file.
import random { Rng }
import ./ballots { Ballot }
import ./countries { Country, Tally, borders }
import ./lineup { Edition, Lineup, Stars, latest_edition, taste_spread, viewer_taste_spread }
import ./scoreboard { Scoreboard }
import ./televote { Award, Call, viewer_awards }

const friendships_a_night = 8

// Stars and surprises are dealt like cards, so that every night has its favorites, its dark horses
// and its flops.
const star_deck: [Stars; 12] = [5, 5, 4, 4, 4, 3, 3, 3, 2, 2, 2, 1]
const surprise_deck: Tally = [78, 55, 42, 28, 20, 15, -15, -20, -28, -42, -55, -78]

// A night's number decides all that happens in it, so two friends can play the same one.
pub type NightNumber = Int where 1 <= it <= 99_999, "Choose a number from 1 to 99999."

pub data Night {
  number: NightNumber,
  opening: Scoreboard,
  surprises: Tally,
  ballots: List<Ballot>,   // These are in the order in which the juries are called.
  televotes: List<Award>,  // These are in the order in which they're read.
}

pub fn Night.new(number: NightNumber, edition: Edition = latest_edition) -> Night {
  claim result.number == number and result.edition() == edition
  claim result.televotes.all_distinct(award => award.country)

  var rng = random.new(number), press = star_deck, surprises = surprise_deck, draw = [0; 12]
  rng.shuffle(edit press)
  rng.shuffle(edit surprises)
  for edit lot in draw { lot = rng.below(1_000_000) }

  friendships = rng.sample(borders, friendships_a_night)
  opening = Scoreboard(Lineup { press, friendships, edition }, draw)
  var cast = List<Ballot>()
  for jury in opening.waiting { cast.push(judge(jury, opening.lineup, surprises, edit rng)) }

  // The viewers are dealt last, so that the juries are the same in every edition.
  var televotes = List<Award>()
  if opening.lineup.has_televote() {
    favorites = poll_viewers(opening.lineup, surprises, edit rng)
    order = scoreboard.running_order(cast)
    televotes = order.map(country => {
      Award { country, points: viewer_awards[favorites.find(country) else panic("all are ranked")] }
    })

    prove order.all_distinct(country => country)
    prove every turn, award in televotes { award.country == order[turn] }
  }

  Night { number, opening, surprises, ballots: cast, televotes }
}

pub fn Night.edition(self) -> Edition { @opening.lineup.edition }

pub fn Night.rounds(self) -> Size { @ballots.size + @televotes.size / 2 }

// Whether all that a scoreboard has recorded is how this night begins.
pub spec fn Night.began_as(self, board: Scoreboard) -> Bool {
  board.ballots.is_prefix_of(@ballots)
    and board.televotes.is_prefix_of(@televotes)
    and (board.televotes.is_empty() or board.ballots.size == @ballots.size)
}

// The call that comes once this many awards have been read.
pub fn Night.call_after(self, awards_read: Size) -> Call? {
  Call { lower: try @televotes.get(awards_read), higher: try @televotes.get(awards_read + 1) }
}

fn judge(jury: Country, songs: Lineup, surprises: Tally, edit rng: Rng) -> Ballot {
  var marks = surprises
  for singer in Country.all {
    marks[Int(singer)] += songs.expected_mark(jury, singer) + taste(taste_spread, edit rng)
  }

  Ballot(jury, marks)
}

// The countries as the viewers rank them, with their favorite first.
fn poll_viewers(songs: Lineup, surprises: Tally, edit rng: Rng) -> List<Country> {
  var marks = surprises
  for singer in Country.all {
    marks[Int(singer)] += songs.expected_viewer_mark(singer) + taste(viewer_taste_spread, edit rng)
  }

  Country.all.sorted_by(singer => -marks[Int(singer)])
}

fn taste(spread: F64, edit rng: Rng) -> Int {
  (spread * rng.normal()).round().to_int() else panic("a draw is finite")
}
