// A night in progress. This is the one place where its secrets meet the game, so it decides what
// has been made public, and when the player may trade.
import ./ballots { awards }
import ./broadcast { Reading, Speech }
import ./diary { Diary }
import ./game { Game }
import ./lineup { latest_edition }
import ./market { Order }
import ./night { Night, NightNumber }

pub type Show {
  pub readonly secrets: Night,
  pub readonly play: Game,
  pub readonly speaking: Speech? = none,
}
  // The game has heard the night's first rounds, and only the next one can be being read out.
  claim @secrets.began_as(@play.board)
  claim if @speaking is some(:jury(reading)) {
    @secrets.ballots.get(@play.board.ballots.size) is some(ballot) and reading.is_from(ballot)
  }

  claim if @speaking is some(:viewers(named)) {
    @play.board.ballots.size == @secrets.ballots.size
      and @secrets.call_after(@play.board.televotes.size) is some(call)
      and named.is_prefix_of([call.lower, call.higher])
  }

  // The viewers give no country two awards.
  claim @secrets.televotes.all_distinct(award => award.country)

  // The night's number and the list of trades are enough to play it all again.
  claim identical(@secrets, Night(@secrets.number, @secrets.edition()))
  claim diary.can_be_retold(@secrets, @play)

  // No trade is made while a jury speaks, or a call is read.
  claim every method {
    if old @speaking is not none or @speaking is not none { @play.trades == old @play.trades }
  }

  // Only a jury or a call can add to what the player's cash and tickets are worth.
  claim every method {
    if @play.board.rounds() == (old @play.board).rounds() { @play.wealth() <= (old @play).wealth() }
  }

  // No jury, call or trade is ever taken back.
  claim every method {
    @rounds_called() >= (old self).rounds_called() and (old @play.trades).is_prefix_of(@play.trades)
  }

  // The welcome offer never comes back once it has ended.
  claim every method {
    if @is_offer_open() { (old self).is_offer_open() }
  }

pub fn Show.new(number: NightNumber) -> Show {
  claim result.secrets.number == number and result.secrets.edition() == latest_edition
  claim result.rounds_called() == 0 and result.play.trades.is_empty()
  claim result.play.cash == 1000_00 and result.is_offer_open()

  secrets = Night(number)
  Show { secrets, play: Game(secrets.opening) }
}

// Returns none if the diary tells of something that the rules don't allow.
pub fn Show.resumed(saved: Diary) -> Show? {
  claim (result is none) == (saved.replay() is none)
  claim if result is some(show) {
    identical(show.secrets, Night(saved.number, saved.edition))
      and identical(some(show.play), saved.replay())
      and show.speaking is none
  }

  secrets = Night(saved.number, saved.edition)
  proof diary.retelling_is_faithful(secrets, saved.trades, saved.rounds_called)
  Show { secrets, play: try saved.replay() }
}

pub fn Show.to_diary(self) -> Diary { Diary(@secrets, @play, @speaking is not none) }

// The rounds that have begun to be read, whether or not they've finished.
pub spec fn Show.rounds_called(self) -> Int {
  @play.board.rounds() + if @speaking is none { 0 } else { 1 }
}

// The offer ends as soon as the first jury is called, though the game hasn't heard it yet.
pub fn Show.is_offer_open(self) -> Bool {
  claim result
    == (@play.board.lineup.has_offer() and @rounds_called() == 0 and @play.trades.is_empty())

  @speaking is none and @play.offer() is :open
}

// Makes all of the trades, or else none of them and returns false.
pub fn Show.trade(edit self, orders: [Order]) -> Bool {
  claim result == (old @speaking is none and (old @play).after(orders) is not none)
  claim if result { identical(some(@play), (old @play).after(orders)) }
  claim if not result { identical(self, old self) }

  if @speaking is not none { return false }
  proof diary.orders_can_be_retold(@secrets, @play, orders)
  @play = @play.after(orders) else return false
  true
}

// Calls the next jury, or after the last of them makes the televote's next call. Returns false if
// a round is already being read, or if there are no more.
pub fn Show.call_next(edit self) -> Bool {
  claim result == (old @speaking is none and @play.board.rounds() < @secrets.rounds())
  claim @rounds_called() == (old self).rounds_called() + if result { 1 } else { 0 }
  claim identical(@play, old @play)
  claim if result { @awards_named() == 0 }

  if @speaking is not none { return false }
  @speaking = @next_speech(0) else return false
  true
}

pub fn Show.read_next_award(edit self) {
  claim @rounds_called() == (old self).rounds_called() and identical(@play, old @play)
  claim if old @speaking is some(before) {
    @awards_named() == min((old self).awards_named() + 1, if before is :jury(_) { 10 } else { 2 })
  }

  if @speaking is none { return }
  @speaking = @next_speech(@awards_named() + 1) else panic("a round that's being read is next")
}

pub fn Show.finish_reading(edit self) {
  claim @speaking is none and @play.board.rounds() == (old self).rounds_called()

  if @speaking is none { return }
  proof diary.a_round_can_be_retold(@secrets, @play)
  @play = diary.after_round(@play, @secrets) else panic("a night's rounds are in order")
  @speaking = none
}

// How many awards have been read in the round that's being read.
fn Show.awards_named(self) -> Size {
  match @speaking {
    some(:jury(reading)) => reading.named.size
    some(:viewers(named)) => named.size
    none => 0
  }
}

// The first `count` awards of the round that the game is to hear next, or all if there are fewer.
fn Show.next_speech(self, count: Size) -> Speech? {
  if @secrets.ballots.get(@play.board.ballots.size) is some(ballot) {
    return :jury(Reading(ballot, min(count, awards.size)))
  }

  call = try @secrets.call_after(@play.board.televotes.size)
  :viewers([call.lower, call.higher].first_items(count))
}
