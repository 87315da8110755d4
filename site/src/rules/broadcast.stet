// What the audience sees, including while a jury or a call is partway through its points.
import ./ballots { Ballot, awards, top_award }
import ./countries { Country }
import ./game { Game }
import ./history
import ./market
import ./scoreboard { Rank, Scoreboard, rank }
import ./televote { Award }

// What a jury has said so far: `named[i]` got `awards[i]`. The rest of its ballot isn't here, so
// nothing that's drawn from a Reading can give that away.
pub type Reading { pub readonly jury: Country, pub readonly named: List<Country> }
  claim @named.size <= awards.size

// A ballot's first `count` awards.
pub fn Reading.new(ballot: Ballot, count: Size) -> Reading {
  require count <= awards.size
  claim result.is_from(ballot) and result.named.size == count

  Reading { jury: ballot.jury, named: ballot.recipients[..count] }
}

pub spec fn Reading.is_from(self, ballot: Ballot) -> Bool {
  @jury == ballot.jury and @named.is_prefix_of(ballot.recipients)
}

// A country's award, if it's among the first `count` to be read out, and otherwise nothing.
pub spec fn read_out(ballot: Ballot, count: Int, country: Country) -> Int {
  award = ballot.points_for(country)
  turn = if award == 12 { 10 } else if award == 10 { 9 } else { award }
  if turn <= count { award } else { 0 }
}

pub fn Reading.award_to(self, country: Country) -> Int {
  claim every ballot: Ballot {
    if @is_from(ballot) { result == read_out(ballot, @named.size, country) }
  }

  place = @named.find(country) else return 0
  awards[place]
}

// What has been said so far in the round that's being read: by a jury, or of a call's two awards.
pub type Speech = jury(Reading) | viewers(List<Award>)

pub fn Speech.award_to(self, country: Country) -> Int {
  match self {
    :jury(reading) => reading.award_to(country)
    :viewers(named) => televote.award_to(named, country) else 0
  }
}

// Whether a country has had the speaking jury's twelve. Only those count in a tiebreak.
fn Speech.gives_twelve_to(self, country: Country) -> Bool {
  self is :jury(reading) and reading.award_to(country) == top_award
}

// All of the viewers' awards that have been read out.
pub fn televotes(played: Game, speaking: Speech?) -> List<Award> {
  :viewers(named) = speaking else return played.board.televotes
  played.board.televotes + named
}

// The fewest points from the viewers that would put a country ahead of all the others, once
// `read_out` have been read.
pub fn points_to_lead(board: Scoreboard, read_out: [Award], country: Country) -> Int {
  claim result >= 0 and would_lead(board, read_out, country, result)
  claim every fewer in 0..result { not would_lead(board, read_out, country, fewer) }

  rivals = Country.all.filter(rival => rival != country)
  to_beat = rivals
      .map(rival => rank_with(board, rival, televote.award_to(read_out, rival) else 0))
      .min()
    else panic("there are eleven rivals")
  prove every rival: Country {
    rival == country
      or to_beat <= rank_with(board, rival, televote.award_to(read_out, rival) else 0)
  } by {
    prove rival == country or rivals.has(rival)
  }

  to_draw_level = max(0, -to_beat.0 - board.jury_points(country))
  to_draw_level + if rank_with(board, country, to_draw_level) < to_beat { 0 } else { 1 }
}

fn rank_with(board: Scoreboard, country: Country, from_viewers: Int) -> Rank {
  rank(country, board.jury_points(country) + from_viewers, from_viewers, board.twelves(country))
}

spec fn would_lead(board: Scoreboard, read_out: [Award], country: Country, points: Int) -> Bool {
  every rival: Country {
    lead_with_viewers = points - (televote.award_to(read_out, rival) else 0)
    lead = board.jury_points(country) - board.jury_points(rival) + lead_with_viewers
    lead_in_twelves = board.twelves(country) - board.twelves(rival)
    rival == country
      or (lead, lead_with_viewers, lead_in_twelves, Int(rival)) > (0, 0, 0, Int(country))
  }
}

// `award` is from the latest jury, `from_viewers` is none until it's read, and `prices` has one
// price for each round so far.
pub data Row {
  key country: Country,
  place: Int,
  points: Int,
  award: Int,
  from_viewers: Int?,
  prices: List<Int>,
}

pub fn Row.price(self) -> Int { @prices[@prices.size - 1] }

pub fn Row.price_change(self) -> Int { @price() - @prices[max(0, @prices.size - 2)] }

// The jury that's speaking, or else the one that spoke last. It's none once the televote has begun.
pub fn latest(played: Game, speaking: Speech?) -> Reading? {
  claim if speaking is some(:jury(reading)) {
    result == reading
  } else if speaking is none
      and played.board.televotes.is_empty()
      and played.board.ballots.last() is some(ballot) {
    result is some(reading) and reading.is_from(ballot) and reading.named.size == 10
  } else {
    result is none
  }

  if speaking is some(:jury(reading)) { return reading }
  if speaking is not none or not played.board.televotes.is_empty() { return none }
  Reading(try played.board.ballots.last(), awards.size)
}

// A row for each country, in running order. The game hasn't yet heard the round that's being read.
pub fn rows(played: Game, speaking: Speech?) -> List<Row> {
  claim result.map(row => row.country) == Country.all

  // The points on screen are those of the rounds heard, and the awards read out so far.
  claim every row in result {
    row.points == played.board.points(row.country) + (speaking?.award_to(row.country) else 0)
  }

  claim every row in result {
    row.award == (latest(played, speaking)?.award_to(row.country) else 0)
  }

  claim every row in result {
    row.from_viewers == televote.award_to(televotes(played, speaking), row.country)
  }

  // No country is placed below one with fewer points, and no two share a place.
  claim every row in result { 1 <= row.place <= 12 }
  claim every row in result {
    every other in result {
      if row.place <= other.place and row.country != other.country {
        row.place < other.place and row.points >= other.points
      }
    }
  }

  // The price on screen is the bookmaker's, whatever has been said so far in this round.
  claim every row in result { row.price() == played.price(row.country) }
  claim every row in result {
    row.prices == history.closes(played, played.trades).map(close => close.prices[Int(row.country)])
  }

  read_so_far = televotes(played, speaking)
  var points = [0; 12], from_viewers = [0; 12], twelves = [0; 12]
  for index, country in Country.all {
    points[index] = played.board.points(country) + (speaking?.award_to(country) else 0)
    from_viewers[index] = televote.award_to(read_so_far, country) else 0
    has_new_twelve = speaking?.gives_twelve_to(country) else false
    twelves[index] = played.board.twelves(country) + if has_new_twelve { 1 } else { 0 }
  }

  ranked = Country.all.sorted_by(country => {
    rank(country, points[Int(country)], from_viewers[Int(country)], twelves[Int(country)])
  })

  prove every lower in 0..ranked.size {
    every higher in 0..lower { points[Int(ranked[higher])] >= points[Int(ranked[lower])] }
  }

  closes = history.closes(played, played.trades)
  spec present = closes[closes.size - 1]
  prove present.is_right(played, played.trades, played.board.rounds())
  prove every country: Country { present.tickets[Int(country)] == played.held(country) }
  prove present.tickets == played.tickets
  prove present.prices == market.prices(played.chances, played.tickets)
  shown = latest(played, speaking)
  Country.all.map(country => Row {
    country,
    place: 1 + (ranked.find(country) else panic("every country is ranked")),
    points: points[Int(country)],
    award: shown?.award_to(country) else 0,
    from_viewers: televote.award_to(read_so_far, country),
    prices: closes.map(close => close.prices[Int(country)]),
  })
}
