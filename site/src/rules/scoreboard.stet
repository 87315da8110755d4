// The public record of the voting: all that has been announced, and who is still to call.
import ./ballots { Ballot, top_award }
import ./countries { Country, Tally }
import ./lineup { Lineup }

pub type Scoreboard {
  pub readonly lineup: Lineup,
  pub readonly ballots: List<Ballot>,
  pub readonly waiting: List<Country>,
}
  // Each jury has either voted once or is waiting to.
  claim every jury: Country {
    @ballots.count(ballot => ballot.jury == jury) + @waiting.count_of(jury) == 1
  }

// The juries are called in the order of their numbers in `draw`, lowest first.
pub fn Scoreboard.new(lineup: Lineup, draw: Tally) -> Scoreboard {
  claim result.ballots.is_empty() and result.waiting.size == 12

  waiting = Country.all.sorted_by(jury => draw[Int(jury)])
  prove every jury: Country { waiting.count_of(jury) == 1 } by {
    permutation_count_of(waiting, Country.all, jury)
  }

  Scoreboard { lineup, ballots: [], waiting }
}

pub fn Scoreboard.next_jury(self) -> Country? { @waiting.first() }

pub fn Scoreboard.is_final(self) -> Bool { @waiting.is_empty() }

pub fn Scoreboard.record(edit self, ballot: Ballot) {
  require @next_jury() == ballot.jury
  claim @ballots == old @ballots + [ballot]
  claim every country: Country {
    @points(country) == (old self).points(country) + ballot.points_for(country)
  }

  claim every country: Country {
    @twelves(country)
      == (old self).twelves(country) + if ballot.points_for(country) == 12 { 1 } else { 0 }
  }

  // The past stays as it was.
  claim @looked_like(old self, old @ballots.size)
  claim every juries in 0..old @ballots.size {
    every earlier: Scoreboard {
      if (old self).looked_like(earlier, juries) { @looked_like(earlier, juries) }
    }
  }

  // A country that's out of the race never comes back.
  claim every country: Country {
    if @can_win(country) { (old self).can_win(country) }
  }

  _ = @waiting.remove(0)
  @ballots.push(ballot)
}

// Whether `earlier` is this scoreboard as it stood when that many juries had voted.
pub spec fn Scoreboard.looked_like(self, earlier: Scoreboard, juries: Int) -> Bool {
  0 <= juries <= @ballots.size
    and identical(earlier.lineup, @lineup)
    and earlier.ballots == @ballots[..juries]
    and earlier.waiting == @ballots[juries..].map(ballot => ballot.jury) + @waiting
}

pub fn Scoreboard.points(self, country: Country) -> Int {
  @ballots.sum(ballot => ballot.points_for(country))
}

pub fn Scoreboard.twelves(self, country: Country) -> Int {
  @ballots.count(ballot => ballot.points_for(country) == top_award)
}

// What countries are sorted by, with the leader first. A tie goes to the country with more twelves,
// and then to the one that sang first.
pub fn rank(country: Country, points: Int, twelves: Int) -> (Int, Int, Int) {
  (-points, -twelves, Int(country))
}

pub fn Scoreboard.standings(self) -> List<Country> {
  claim is_permutation(result, Country.all)
  claim every lower in 0..result.size {
    every higher in 0..lower { @points(result[higher]) >= @points(result[lower]) }
  }

  claim every lower in 0..result.size {
    every higher in 0..lower { @is_ahead(result[higher], result[lower]) }
  }

  ranked = Country.all.sorted_by(country => rank(country, @points(country), @twelves(country)))
  prove every lower in 0..ranked.size {
    every higher in 0..lower { ranked[higher] != ranked[lower] }
  }

  ranked
}

pub spec fn Scoreboard.is_ahead(self, one: Country, other: Country) -> Bool {
  if @points(one) != @points(other) { return @points(one) > @points(other) }
  if @twelves(one) != @twelves(other) { return @twelves(one) > @twelves(other) }
  Int(one) < Int(other)
}

pub fn Scoreboard.leader(self) -> Country {
  claim every country: Country { @points(country) <= @points(result) }
  claim every country: Country { country == result or @is_ahead(result, country) }

  ranked = @standings()
  prove every country: Country { ranked.has(country) } by { prove Country.all.has(country) }
  ranked[0]
}

pub fn Scoreboard.winner(self) -> Country? {
  claim (result is none) == (@waiting.size > 0)
  claim if result is some(winner) {
    @can_win(winner) and every other: Country { @points(other) <= @points(winner) }
  }

  claim if result is some(winner) {
    every other: Country { other == winner or @is_ahead(winner, other) }
  }

  if @is_final() { @leader() } else { none }
}

// A country is out once twelve points from every jury that's left wouldn't take it past the leader.
pub fn Scoreboard.can_win(self, country: Country) -> Bool {
  spec has_hope = every rival: Country { rival == country or @could_end_ahead(country, rival) }
  claim if has_hope { result }
  claim if result and @lineup.edition != :first { has_hope }

  leader = @leader()
  if @is_final() { return country == leader }
  to_come = @waiting.count(jury => jury != country)
  reach = @points(country) + top_award * to_come
  if @lineup.edition == :first { return reach >= @points(leader) }
  rank(country, reach, @twelves(country) + to_come)
    <= rank(leader, @points(leader), @twelves(leader))
}

// Whether every twelve that a country can still get would put it ahead of a rival who got nothing.
spec fn Scoreboard.could_end_ahead(self, country: Country, rival: Country) -> Bool {
  to_come = @waiting.count(jury => jury != country)
  lead = @points(country) + 12 * to_come - @points(rival)
  lead_in_twelves = @twelves(country) + to_come - @twelves(rival)
  if lead != 0 { return lead > 0 }
  if lead_in_twelves != 0 { return lead_in_twelves > 0 }
  Int(country) < Int(rival)
}

pub fn Scoreboard.contenders(self) -> List<Country> {
  claim every country: Country { result.has(country) == @can_win(country) }
  claim result.has(@leader())

  Country.all.filter(country => @can_win(country))
}
