// The public record of the voting: all that has been announced, and who is still to call.
import ./ballots { Ballot, top_award }
import ./countries { Country, Tally }
import ./lineup { Lineup }
import ./televote { Award, Call, top_viewer_award }

pub type Scoreboard {
  pub readonly lineup: Lineup,
  pub readonly ballots: List<Ballot>,
  pub readonly waiting: List<Country>,
  pub readonly televotes: List<Award> = [],  // These are in the order in which they were read.
}
  // Each jury has either voted once or is waiting to.
  claim every jury: Country {
    @ballots.count(ballot => ballot.jury == jury) + @waiting.count_of(jury) == 1
  }
  // The televote comes after the last jury. It's read in twos, from the bottom of their standings.
  claim @televotes.is_empty() or @has_reached_televote()
  claim @televotes.size % 2 == 0 and @televotes.size <= 12
  claim every turn, award in @televotes { award.country == running_order(@ballots)[turn] }
  claim televote.are_awards(@given())

// The juries are called in the order of their numbers in `draw`, lowest first.
pub fn Scoreboard.new(lineup: Lineup, draw: Tally) -> Scoreboard {
  claim result.ballots.is_empty() and result.waiting.size == 12 and result.televotes.is_empty()

  waiting = Country.all.sorted_by(jury => draw[Int(jury)])
  prove every jury: Country { waiting.count_of(jury) == 1 } by {
    permutation_count_of(waiting, Country.all, jury)
  }

  Scoreboard { lineup, ballots: [], waiting }
}

pub fn Scoreboard.next_jury(self) -> Country? { @waiting.first() }

pub fn Scoreboard.has_reached_televote(self) -> Bool {
  @lineup.has_televote() and @waiting.is_empty()
}

pub fn Scoreboard.is_final(self) -> Bool {
  @waiting.is_empty() and (not @lineup.has_televote() or @televotes.size == 12)
}

// A round is one jury, or one call of the televote.
pub fn Scoreboard.rounds(self) -> Size { @ballots.size + @televotes.size / 2 }

pub fn Scoreboard.record(edit self, ballot: Ballot) {
  require @next_jury() == ballot.jury
  claim @ballots == old @ballots + [ballot] and @televotes == old @televotes
  claim every country: Country {
    @points(country) == (old self).points(country) + ballot.points_for(country)
  }

  claim every country: Country {
    @twelves(country)
      == (old self).twelves(country) + if ballot.points_for(country) == 12 { 1 } else { 0 }
  }

  claim @follows(old self)

  // A country that's out of the race never comes back.
  claim every country: Country {
    if @can_win(country) { (old self).can_win(country) }
  }

  _ = @waiting.remove(0)
  @ballots.push(ballot)
  prove every country: Country {
    if @can_win(country) and @has_reached_televote() {
      every rival: Country { @points(country) + 120 >= @points(rival) }
    }
  } by {
    a_contender_is_within_120(self, country)
  }
}

// Whether a call reads the next two countries, and gives them two of the awards that are left.
pub fn Scoreboard.is_next(self, call: Call) -> Bool {
  claim if @has_reached_televote() and @televotes.size < 12 {
    result
      == (running_order(@ballots)[@televotes.size..@televotes.size + 2]
          == [call.lower.country, call.higher.country]
        and televote.are_awards(@given() + [call.lower.points, call.higher.points]))
  } else {
    not result
  }

  turn = @televotes.size
  if not @has_reached_televote() or turn == 12 { return false }
  order = running_order(@ballots)
  left = televote.awards_left(@given())
  call.lower.country == order[turn]
    and call.higher.country == order[turn + 1]
    and left.has(call.lower.points)
    and left.has(call.higher.points)
    and call.lower.points != call.higher.points
}

pub fn Scoreboard.record_call(edit self, call: Call) {
  require @is_next(call)
  claim @televotes == old @televotes + [call.lower, call.higher] and @ballots == old @ballots
  claim @follows(old self)

  // A country that's out of the race never comes back.
  claim every country: Country {
    if @can_win(country) { (old self).can_win(country) }
  }

  @televotes.push(call.lower)
  @televotes.push(call.higher)
  prove (old self).given().is_prefix_of(@given())
  prove every country: Country {
    if @can_win(country) { (old self).can_win(country) }
  } by {
    televote.awards_only_narrow_the_race(
      points_by_turn(@ballots),
      (old self).given(),
      @given(),
      turn_of(@ballots, country),
    )
  }
}

// Whether this scoreboard is one round on from `before`, and its past has stayed as it was.
pub spec fn Scoreboard.follows(self, before: Scoreboard) -> Bool {
  @rounds() == before.rounds() + 1
    and @looked_like(before, before.rounds())
    and every rounds in 0..before.rounds() {
      every earlier: Scoreboard {
        if before.looked_like(earlier, rounds) { @looked_like(earlier, rounds) }
      }
    }
}

// Whether `earlier` is this scoreboard as it stood after that many rounds.
pub spec fn Scoreboard.looked_like(self, earlier: Scoreboard, rounds: Int) -> Bool {
  juries = min(rounds, @ballots.size)
  0 <= rounds <= @rounds()
    and identical(earlier.lineup, @lineup)
    and earlier.ballots == @ballots[..juries]
    and earlier.waiting == @ballots[juries..].map(ballot => ballot.jury) + @waiting
    and earlier.televotes == @televotes[..2 * (rounds - juries)]
}

pub fn Scoreboard.points(self, country: Country) -> Int {
  @jury_points(country) + (@viewer_points(country) else 0)
}

pub fn Scoreboard.jury_points(self, country: Country) -> Int { points_from(@ballots, country) }

// This is none until the country's award has been read.
pub fn Scoreboard.viewer_points(self, country: Country) -> Int? {
  televote.award_to(@televotes, country)
}

pub fn Scoreboard.twelves(self, country: Country) -> Int { twelves_from(@ballots, country) }

fn points_from(cast: [Ballot], country: Country) -> Int {
  cast.sum(ballot => ballot.points_for(country))
}

fn twelves_from(cast: [Ballot], country: Country) -> Int {
  cast.count(ballot => ballot.points_for(country) == top_award)
}

// The points of the awards that have been read, in order.
pub fn Scoreboard.given(self) -> List<Int> { @televotes.map(award => award.points) }

pub type Rank = (Int, Int, Int, Int)

// What countries are sorted by, with the leader first. A tie goes to the country with more points
// from the viewers, then to the one with more twelves, and then to the one that sang first.
pub fn rank(country: Country, points: Int, from_viewers: Int, twelves: Int) -> Rank {
  (-points, -from_viewers, -twelves, Int(country))
}

pub fn Scoreboard.rank_of(self, country: Country) -> Rank {
  rank(country, @points(country), @viewer_points(country) else 0, @twelves(country))
}

// The order in which the televote is read, from the bottom of these juries' standings to the top.
pub fn running_order(cast: [Ballot]) -> List<Country> {
  claim is_permutation(result, Country.all)
  claim every later in 0..result.size {
    every earlier in 0..later { juries_prefer(cast, result[later], result[earlier]) }
  }

  Country.all.sorted_by(country => {
    (points_from(cast, country), twelves_from(cast, country), -Int(country))
  })
}

fn turn_of(cast: [Ballot], country: Country) -> Int {
  claim 0 <= result < 12 and running_order(cast)[result] == country
  claim every turn in 0..12 { (running_order(cast)[turn] == country) == (turn == result) }
  claim never panics

  running_order(cast).find(country) else panic("every country has a turn")
}

fn points_by_turn(cast: [Ballot]) -> List<Int> {
  claim result.size == 12
  claim every turn, points in result { points == points_from(cast, running_order(cast)[turn]) }
  claim every later in 0..12 {
    every earlier in 0..later { result[earlier] <= result[later] }
  }

  claim never panics

  running_order(cast).map(country => points_from(cast, country))
}

spec fn juries_prefer(cast: [Ballot], one: Country, other: Country) -> Bool {
  lead = points_from(cast, one) - points_from(cast, other)
  lead_in_twelves = twelves_from(cast, one) - twelves_from(cast, other)
  if lead != 0 { return lead > 0 }
  if lead_in_twelves != 0 { return lead_in_twelves > 0 }
  Int(one) < Int(other)
}

pub fn Scoreboard.standings(self) -> List<Country> {
  claim is_permutation(result, Country.all)
  claim every lower in 0..result.size {
    every higher in 0..lower { @is_ahead(result[higher], result[lower]) }
  }

  ranked = Country.all.sorted_by(country => @rank_of(country))
  prove every lower in 0..ranked.size {
    every higher in 0..lower { ranked[higher] != ranked[lower] }
  }

  ranked
}

pub spec fn Scoreboard.is_ahead(self, one: Country, other: Country) -> Bool {
  if @points(one) != @points(other) { return @points(one) > @points(other) }
  lead_with_viewers = (@viewer_points(one) else 0) - (@viewer_points(other) else 0)
  if lead_with_viewers != 0 { return lead_with_viewers > 0 }
  if @twelves(one) != @twelves(other) { return @twelves(one) > @twelves(other) }
  Int(one) < Int(other)
}

pub fn Scoreboard.leader(self) -> Country {
  claim every country: Country { country == result or @is_ahead(result, country) }

  @standings()[0]
}

pub fn Scoreboard.winner(self) -> Country? {
  claim (result is none) == (@waiting.size > 0 or (@lineup.has_televote() and @televotes.size < 12))
  claim if result is some(winner) { @can_win(winner) }
  claim if result is some(winner) {
    every other: Country { other == winner or @is_ahead(winner, other) }
  }

  proof the_last_leader_can_win(self)
  if @is_final() { @leader() } else { none }
}

// While juries remain, a country is out once the most that it could get wouldn't take it past the
// leader. In the televote, it's out just when no way of handing out the awards would make it win.
pub fn Scoreboard.can_win(self, country: Country) -> Bool {
  spec has_hope = if @has_reached_televote() {
    televote.wins_some_ending(points_by_turn(@ballots), @given(), turn_of(@ballots, country))
  } else {
    every rival: Country { rival == country or @could_end_ahead(country, rival) }
  }

  // This names the edition itself, so that a slip in `keeps_tie_losers` can't excuse another.
  claim if has_hope { result }
  claim if result and @lineup.edition != :first { has_hope }

  if @has_reached_televote() {
    televote.can_win(points_by_turn(@ballots), @given(), turn_of(@ballots, country))
  } else if @is_final() {
    country == @leader()
  } else if @lineup.keeps_tie_losers() {
    @can_draw_level(country)
  } else {
    @can_take_the_lead(country)
  }
}

// Whether every twelve still open to a country would bring it up to the leader's points.
fn Scoreboard.can_draw_level(self, country: Country) -> Bool {
  @points(country) + top_award * @twelves_open_to(country) >= @points(@leader())
}

// Whether those twelves, and the top award of any televote, would rank it above the leader.
fn Scoreboard.can_take_the_lead(self, country: Country) -> Bool {
  to_come = @twelves_open_to(country)
  from_viewers = if @lineup.has_televote() { top_viewer_award } else { 0 }
  reach = @points(country) + top_award * to_come + from_viewers
  rank(country, reach, from_viewers, @twelves(country) + to_come) <= @rank_of(@leader())
}

fn Scoreboard.twelves_open_to(self, country: Country) -> Int {
  @waiting.count(jury => jury != country)
}

// Whether the most that a country can still get would put it ahead of a rival who got nothing.
spec fn Scoreboard.could_end_ahead(self, country: Country, rival: Country) -> Bool {
  to_come = @waiting.count(jury => jury != country)
  lead = @points(country) + 12 * to_come - @points(rival)
  if @lineup.has_televote() { return lead + 120 >= 0 }
  lead_in_twelves = @twelves(country) + to_come - @twelves(rival)
  if lead != 0 { return lead > 0 }
  if lead_in_twelves != 0 { return lead_in_twelves > 0 }
  Int(country) < Int(rival)
}

pub fn Scoreboard.contenders(self) -> List<Country> {
  claim every country: Country { result.has(country) == @can_win(country) }
  claim not result.is_empty()
  claim if @is_final() or not @has_reached_televote() { result.has(@leader()) }

  proof the_last_leader_can_win(self)
  proof televote.someone_can_win(points_by_turn(@ballots), @given())
  in_the_race = Country.all.filter(country => @can_win(country))
  prove every turn in 0..12 {
    if @has_reached_televote()
        and televote.wins_some_ending(points_by_turn(@ballots), @given(), turn) {
      in_the_race.has(running_order(@ballots)[turn])
    }
  }

  prove if not @has_reached_televote() { in_the_race.has(@leader()) }
  in_the_race
}

pub proof fn each_viewer_award_goes_to_one_country(board: Scoreboard, points: Int) {
  require board.lineup.has_televote() and board.is_final()
  require points == 120 or (0 <= points <= 100 and points % 10 == 0)
  claim any country: Country {
    every other: Country { (board.viewer_points(other) == points) == (other == country) }
  }

  pigeonhole(board.given(), given => given, televote.viewer_awards)
  if board.given().find(points) is some(turn) {
    recipient = running_order(board.ballots)[turn]
    prove every other: Country {
      (board.viewer_points(other) == points) == (other == recipient)
    } by {
      awards_follow_the_turns(board, other)
    }
  }
}

// So winning an ending, as televote.stet has it, is the same as being named the winner here.
pub proof fn only_the_winner_is_left(board: Scoreboard, country: Country) {
  claim if board.winner() is some(winner) { board.can_win(country) == (country == winner) }

  if board.is_final() and board.has_reached_televote() {
    by_turn = points_by_turn(board.ballots)
    turn = turn_of(board.ballots, country)
    unfold televote.wins_some_ending(by_turn, board.given(), turn)
    prove if board.can_win(country) { televote.wins(by_turn, board.given(), turn) }
    awards_follow_the_turns(board, country)
  }
}

proof fn awards_follow_the_turns(board: Scoreboard, country: Country) {
  claim board.viewer_points(country) == board.given().get(turn_of(board.ballots, country))
}

proof fn a_contender_is_within_120(board: Scoreboard, country: Country) {
  claim if board.has_reached_televote() and board.can_win(country) {
    every rival: Country { board.jury_points(country) + 120 >= board.jury_points(rival) }
  }

  by_turn = points_by_turn(board.ballots)
  televote.a_winner_is_within_120(by_turn, board.given(), turn_of(board.ballots, country))
  prove every rival: Country {
    by_turn[turn_of(board.ballots, rival)] == board.jury_points(rival)
  }
}

proof fn the_last_leader_can_win(board: Scoreboard) {
  claim if board.is_final() { board.can_win(board.leader()) }

  if board.is_final() and board.has_reached_televote() {
    by_turn = points_by_turn(board.ballots)
    turn = turn_of(board.ballots, board.leader())
    awards_follow_the_turns(board, board.leader())
    prove every at in 0..12 {
      rival = running_order(board.ballots)[at]
      board.viewer_points(rival) == board.given()[at] and board.jury_points(rival) == by_turn[at]
    }

    prove televote.wins(by_turn, board.given(), turn)
  }
}
