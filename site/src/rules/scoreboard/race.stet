// Who can still win, and who's out.
part of scoreboard

// While juries remain, a country is out once the most that it could get wouldn't take it past the
// leader. In the televote, it's out just when no way of handing out the awards would make it win.
pub fn Scoreboard.can_win(self, country: Country) -> Bool {
  spec has_hope = if @has_reached_televote() {
    televote.wins_some_ending(points_by_turn(@ballots), @given(), turn_of(@ballots, country))
  } else {
    every rival: Country { rival == country or @could_end_ahead(country, rival) }
  }

  // This names the edition itself, so that a slip in `keeps_tie_losers` can't excuse another.
  claim if has_hope { result }
  claim if result and @lineup.edition != :first { has_hope }

  if @has_reached_televote() {
    televote.can_win(points_by_turn(@ballots), @given(), turn_of(@ballots, country))
  } else if @is_final() {
    country == @leader()
  } else if @lineup.keeps_tie_losers() {
    @can_draw_level(country)
  } else {
    @can_take_the_lead(country)
  }
}

// Whether every twelve still open to a country would bring it up to the leader's points.
fn Scoreboard.can_draw_level(self, country: Country) -> Bool {
  @points(country) + top_award * @twelves_open_to(country) >= @points(@leader())
}

// Whether those twelves, and the top award of any televote, would rank it above the leader.
fn Scoreboard.can_take_the_lead(self, country: Country) -> Bool {
  to_come = @twelves_open_to(country)
  from_viewers = if @lineup.has_televote() { top_viewer_award } else { 0 }
  reach = @points(country) + top_award * to_come + from_viewers
  rank(country, reach, from_viewers, @twelves(country) + to_come) <= @rank_of(@leader())
}

fn Scoreboard.twelves_open_to(self, country: Country) -> Int {
  @waiting.count(jury => jury != country)
}

// Whether the most that a country can still get would put it ahead of a rival who got nothing.
spec fn Scoreboard.could_end_ahead(self, country: Country, rival: Country) -> Bool {
  to_come = @waiting.count(jury => jury != country)
  lead = @points(country) + 12 * to_come - @points(rival)
  if @lineup.has_televote() { return lead + 120 >= 0 }
  lead_in_twelves = @twelves(country) + to_come - @twelves(rival)
  if lead != 0 { return lead > 0 }
  if lead_in_twelves != 0 { return lead_in_twelves > 0 }
  Int(country) < Int(rival)
}

pub fn Scoreboard.contenders(self) -> List<Country> {
  claim every country: Country { result.has(country) == @can_win(country) }
  claim not result.is_empty()
  claim if @is_final() or not @has_reached_televote() { result.has(@leader()) }

  proof the_last_leader_can_win(self)
  proof televote.someone_can_win(points_by_turn(@ballots), @given())
  in_the_race = Country.all.filter(country => @can_win(country))
  prove every turn in 0..12 {
    if @has_reached_televote()
        and televote.wins_some_ending(points_by_turn(@ballots), @given(), turn) {
      in_the_race.has(running_order(@ballots)[turn])
    }
  }

  prove if not @has_reached_televote() { in_the_race.has(@leader()) }
  in_the_race
}

// televote.stet knows each country by its turn in the running order.
fn turn_of(cast: [Ballot], country: Country) -> Int {
  claim 0 <= result < 12 and running_order(cast)[result] == country
  claim every turn in 0..12 { (running_order(cast)[turn] == country) == (turn == result) }
  claim never panics

  running_order(cast).find(country) else panic("every country has a turn")
}

fn points_by_turn(cast: [Ballot]) -> List<Int> {
  claim result.size == 12
  claim every turn, points in result { points == points_from(cast, running_order(cast)[turn]) }
  claim every later in 0..12 {
    every earlier in 0..later { result[earlier] <= result[later] }
  }

  claim never panics

  running_order(cast).map(country => points_from(cast, country))
}
