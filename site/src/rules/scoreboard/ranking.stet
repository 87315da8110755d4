// Who's ahead of whom: the standings, the order of the televote, and the winner.
part of scoreboard

pub type Rank = (Int, Int, Int, Int)

// What countries are sorted by, with the leader first. A tie goes to the country with more points
// from the viewers, then to the one with more twelves, and then to the one that sang first.
pub fn rank(country: Country, points: Int, from_viewers: Int, twelves: Int) -> Rank {
  (-points, -from_viewers, -twelves, Int(country))
}

pub fn Scoreboard.rank_of(self, country: Country) -> Rank {
  rank(country, @points(country), @viewer_points(country) else 0, @twelves(country))
}

// The order in which the televote is read, from the bottom of these juries' standings to the top.
pub fn running_order(cast: [Ballot]) -> List<Country> {
  claim is_permutation(result, Country.all)
  claim every later in 0..result.size {
    every earlier in 0..later { juries_prefer(cast, result[later], result[earlier]) }
  }

  Country.all.sorted_by(country => {
    (points_from(cast, country), twelves_from(cast, country), -Int(country))
  })
}

spec fn juries_prefer(cast: [Ballot], one: Country, other: Country) -> Bool {
  lead = points_from(cast, one) - points_from(cast, other)
  lead_in_twelves = twelves_from(cast, one) - twelves_from(cast, other)
  if lead != 0 { return lead > 0 }
  if lead_in_twelves != 0 { return lead_in_twelves > 0 }
  Int(one) < Int(other)
}

pub fn Scoreboard.standings(self) -> List<Country> {
  claim is_permutation(result, Country.all)
  claim every lower in 0..result.size {
    every higher in 0..lower { @is_ahead(result[higher], result[lower]) }
  }

  ranked = Country.all.sorted_by(country => @rank_of(country))
  prove every lower in 0..ranked.size {
    every higher in 0..lower { ranked[higher] != ranked[lower] }
  }

  ranked
}

pub spec fn Scoreboard.is_ahead(self, one: Country, other: Country) -> Bool {
  if @points(one) != @points(other) { return @points(one) > @points(other) }
  lead_with_viewers = (@viewer_points(one) else 0) - (@viewer_points(other) else 0)
  if lead_with_viewers != 0 { return lead_with_viewers > 0 }
  if @twelves(one) != @twelves(other) { return @twelves(one) > @twelves(other) }
  Int(one) < Int(other)
}

pub fn Scoreboard.leader(self) -> Country {
  claim every country: Country { country == result or @is_ahead(result, country) }

  @standings()[0]
}

pub fn Scoreboard.winner(self) -> Country? {
  claim (result is none) == (@waiting.size > 0 or (@lineup.has_televote() and @televotes.size < 12))
  claim if result is some(winner) { @can_win(winner) }
  claim if result is some(winner) {
    every other: Country { other == winner or @is_ahead(winner, other) }
  }

  proof the_last_leader_can_win(self)
  if @is_final() { @leader() } else { none }
}
