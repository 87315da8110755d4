// The public record of the voting: all that has been announced, and who is still to call.
// Its parts say who's ahead and who's out, and prove what takes more than a claim.
import ./ballots { Ballot, top_award }
import ./countries { Country, Tally }
import ./lineup { Lineup }
import ./televote { Award, Call, top_viewer_award }

part scoreboard/ranking, scoreboard/race, scoreboard/lemmas

pub type Scoreboard {
  pub readonly lineup: Lineup,
  pub readonly ballots: List<Ballot>,
  pub readonly waiting: List<Country>,
  pub readonly televotes: List<Award> = [],  // These are in the order in which they were read.
}
  // Each jury has either voted once or is waiting to.
  claim every jury: Country {
    @ballots.count(ballot => ballot.jury == jury) + @waiting.count_of(jury) == 1
  }
  // The televote comes after the last jury. It's read in twos, from the bottom of their standings.
  claim @televotes.is_empty() or @has_reached_televote()
  claim @televotes.size % 2 == 0 and @televotes.size <= 12
  claim every turn, award in @televotes { award.country == running_order(@ballots)[turn] }
  claim televote.are_awards(@given())

// The juries are called in the order of their numbers in `draw`, lowest first.
pub fn Scoreboard.new(lineup: Lineup, draw: Tally) -> Scoreboard {
  claim result.ballots.is_empty() and result.waiting.size == 12 and result.televotes.is_empty()

  waiting = Country.all.sorted_by(jury => draw[Int(jury)])
  prove every jury: Country { waiting.count_of(jury) == 1 } by {
    permutation_count_of(waiting, Country.all, jury)
  }

  Scoreboard { lineup, ballots: [], waiting }
}

pub fn Scoreboard.next_jury(self) -> Country? { @waiting.first() }

pub fn Scoreboard.has_reached_televote(self) -> Bool {
  @lineup.has_televote() and @waiting.is_empty()
}

pub fn Scoreboard.is_final(self) -> Bool {
  @waiting.is_empty() and (not @lineup.has_televote() or @televotes.size == 12)
}

// A round is one jury, or one call of the televote.
pub fn Scoreboard.rounds(self) -> Size { @ballots.size + @televotes.size / 2 }

pub const jury_count = Country.all.size

// How many of a night's first rounds are calls.
pub fn calls_among(rounds: Int) -> Int { max(0, rounds - jury_count) }

// Calls and rounds are both counted from 1.
pub fn round_of_call(call: Int) -> Int { jury_count + call }

pub fn Scoreboard.record(edit self, ballot: Ballot) {
  require @next_jury() == ballot.jury
  claim @ballots == old @ballots + [ballot] and @televotes == old @televotes
  claim every country: Country {
    @points(country) == (old self).points(country) + ballot.points_for(country)
  }

  claim every country: Country {
    @twelves(country)
      == (old self).twelves(country) + if ballot.points_for(country) == 12 { 1 } else { 0 }
  }

  claim @follows(old self)

  // A country that's out of the race never comes back.
  claim every country: Country {
    if @can_win(country) { (old self).can_win(country) }
  }

  _ = @waiting.remove(0)
  @ballots.push(ballot)
  prove every country: Country {
    if @can_win(country) and @has_reached_televote() {
      every rival: Country { @points(country) + 120 >= @points(rival) }
    }
  } by {
    a_contender_is_within_120(self, country)
  }
}

// Whether a call reads the next two countries, and gives them two of the awards that are left.
pub fn Scoreboard.is_next(self, call: Call) -> Bool {
  claim if @has_reached_televote() and @televotes.size < 12 {
    result
      == (running_order(@ballots)[@televotes.size..@televotes.size + 2]
          == [call.lower.country, call.higher.country]
        and televote.are_awards(@given() + [call.lower.points, call.higher.points]))
  } else {
    not result
  }

  turn = @televotes.size
  if not @has_reached_televote() or turn == 12 { return false }
  order = running_order(@ballots)
  left = televote.awards_left(@given())
  call.lower.country == order[turn]
    and call.higher.country == order[turn + 1]
    and left.has(call.lower.points)
    and left.has(call.higher.points)
    and call.lower.points != call.higher.points
}

pub fn Scoreboard.record_call(edit self, call: Call) {
  require @is_next(call)
  claim @televotes == old @televotes + [call.lower, call.higher] and @ballots == old @ballots
  claim @follows(old self)

  // A country that's out of the race never comes back.
  claim every country: Country {
    if @can_win(country) { (old self).can_win(country) }
  }

  @televotes.push(call.lower)
  @televotes.push(call.higher)
  prove (old self).given().is_prefix_of(@given())
  prove every country: Country {
    if @can_win(country) { (old self).can_win(country) }
  } by {
    televote.awards_only_narrow_the_race(
      points_by_turn(@ballots),
      (old self).given(),
      @given(),
      turn_of(@ballots, country),
    )
  }
}

// Whether this scoreboard is one round on from `before`, and its past has stayed as it was.
pub spec fn Scoreboard.follows(self, before: Scoreboard) -> Bool {
  @rounds() == before.rounds() + 1
    and @looked_like(before, before.rounds())
    and every rounds in 0..before.rounds() {
      every earlier: Scoreboard {
        if before.looked_like(earlier, rounds) { @looked_like(earlier, rounds) }
      }
    }
}

// Whether `earlier` is this scoreboard as it stood after that many rounds.
pub spec fn Scoreboard.looked_like(self, earlier: Scoreboard, rounds: Int) -> Bool {
  juries = min(rounds, @ballots.size)
  0 <= rounds <= @rounds()
    and identical(earlier.lineup, @lineup)
    and earlier.ballots == @ballots[..juries]
    and earlier.waiting == @ballots[juries..].map(ballot => ballot.jury) + @waiting
    and earlier.televotes == @televotes[..2 * (rounds - juries)]
}

pub fn Scoreboard.points(self, country: Country) -> Int {
  @jury_points(country) + (@viewer_points(country) else 0)
}

pub fn Scoreboard.jury_points(self, country: Country) -> Int { points_from(@ballots, country) }

// This is none until the country's award has been read.
pub fn Scoreboard.viewer_points(self, country: Country) -> Int? {
  televote.award_to(@televotes, country)
}

pub fn Scoreboard.twelves(self, country: Country) -> Int { twelves_from(@ballots, country) }

fn points_from(cast: [Ballot], country: Country) -> Int {
  cast.sum(ballot => ballot.points_for(country))
}

fn twelves_from(cast: [Ballot], country: Country) -> Int {
  cast.count(ballot => ballot.points_for(country) == top_award)
}

// The points of the awards that have been read, in order.
pub fn Scoreboard.given(self) -> List<Int> { @televotes.map(award => award.points) }
