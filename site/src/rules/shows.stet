// A night in progress. This is the one place where its secrets meet the game, so it decides what
// has been made public, and when the player may trade.
import ./ballots { Ballot, awards }
import ./broadcast { Reading }
import ./diary { Diary }
import ./game { Game }
import ./lineup { latest_edition }
import ./market { Order }
import ./night { Night, NightNumber }

pub type Show {
  pub readonly secrets: Night,
  pub readonly play: Game,
  pub readonly speaking: Reading? = none,
}
  // The game has heard the night's first ballots, and only the next one can be being read out.
  claim @play.board.ballots.is_prefix_of(@secrets.ballots)
  claim if @speaking is some(reading) {
    @secrets.ballots.get(@play.board.ballots.size) is some(ballot) and reading.is_from(ballot)
  }

  // The night's number and the list of trades are enough to play it all again.
  claim identical(@secrets, Night(@secrets.number, @secrets.edition()))
  claim diary.can_be_retold(@secrets, @play)

  // No trade is made while a jury speaks.
  claim every method {
    if old @speaking is not none or @speaking is not none { @play.trades == old @play.trades }
  }

  // Only a jury can add to what the player's cash and tickets are worth.
  claim every method {
    if @play.board.ballots.size == old @play.board.ballots.size {
      @play.wealth() <= (old @play).wealth()
    }
  }

  // Neither a jury nor a trade is ever taken back.
  claim every method {
    @juries_called() >= (old self).juries_called() and (old @play.trades).is_prefix_of(@play.trades)
  }

pub fn Show.new(number: NightNumber) -> Show {
  claim result.secrets.number == number and result.secrets.edition() == latest_edition
  claim result.juries_called() == 0 and result.play.trades.is_empty()
  claim result.play.cash == 1000_00

  secrets = Night(number)
  Show { secrets, play: Game(secrets.opening) }
}

// Returns none if the diary tells of something that the rules don't allow.
pub fn Show.resumed(saved: Diary) -> Show? {
  claim (result is none) == (saved.replay() is none)
  claim if result is some(show) {
    identical(show.secrets, Night(saved.number, saved.edition))
      and identical(some(show.play), saved.replay())
      and show.speaking is none
  }

  secrets = Night(saved.number, saved.edition)
  proof diary.retelling_is_faithful(secrets, saved.trades, saved.juries_called)
  Show { secrets, play: try saved.replay() }
}

pub fn Show.to_diary(self) -> Diary { Diary(@secrets, @play, @speaking is not none) }

// The juries that have begun to speak, whether or not they've finished.
pub spec fn Show.juries_called(self) -> Int {
  @play.board.ballots.size + if @speaking is none { 0 } else { 1 }
}

// Makes all of the trades, or else none of them and returns false.
pub fn Show.trade(edit self, orders: [Order]) -> Bool {
  claim result == (old @speaking is none and (old @play).after(orders) is not none)
  claim if result { identical(some(@play), (old @play).after(orders)) }
  claim if not result { identical(self, old self) }

  if @speaking is not none { return false }
  proof diary.orders_can_be_retold(@secrets, @play, orders)
  @play = @play.after(orders) else return false
  true
}

// Returns false if a jury is already speaking, or if there are no more.
pub fn Show.call_jury(edit self) -> Bool {
  claim result == (old @speaking is none and @play.board.ballots.size < @secrets.ballots.size)
  claim @juries_called() == (old self).juries_called() + if result { 1 } else { 0 }
  claim identical(@play, old @play)

  if @speaking is not none { return false }
  @speaking = Reading(@next_ballot() else return false, 0)
  true
}

pub fn Show.read_next_award(edit self) {
  claim @juries_called() == (old self).juries_called() and identical(@play, old @play)
  claim if old @speaking is some(before) {
    @speaking is some(now) and now.named.size == min(before.named.size + 1, 10)
  }

  reading = @speaking else return
  ballot = @next_ballot() else panic("a jury that speaks has a ballot")
  @speaking = Reading(ballot, min(reading.named.size + 1, awards.size))
}

pub fn Show.finish_reading(edit self) {
  claim @speaking is none and @play.board.ballots.size == (old self).juries_called()

  if @speaking is none { return }
  ballot = @next_ballot() else panic("a jury that speaks has a ballot")
  proof diary.a_round_can_be_retold(@secrets, @play)
  @play = @play.after_jury(ballot) else panic("a night's ballots are in the juries' order")
  @speaking = none
}

fn Show.next_ballot(self) -> Ballot? { @secrets.ballots.get(@play.board.ballots.size) }
