// What's saved of a night. It holds no prices or cash, since those follow from playing it again.
import json { Json }
import ./countries { Country }
import ./game { Game, Trade }
import ./lineup { Edition }
import ./market { Order }
import ./night { Night, NightNumber }

// A round is a jury, or a call of the televote. Saves still say "juries", as they did before there
// were calls.
pub data Entry { rounds: Int, country: Country, change: Int }
pub Entry is Json { rounds as "juries" }

pub data Diary {
  number: NightNumber,
  rounds_called: Size,
  trades: List<Entry>,
  edition: Edition = :first,  // The first edition's saves didn't say.
}

pub Diary is Json { rounds_called as "juries_called" }

fn Entry.new(trade: Trade) -> Entry {
  Entry { rounds: trade.rounds, country: trade.order.country, change: trade.order.change }
}

fn Entry.order(self) -> Order { Order { country: @country, change: @change } }

// A round counts as soon as it's called, so that a reload can't be used to bet on points once seen.
pub fn Diary.new(secrets: Night, played: Game, is_speaking: Bool) -> Diary {
  Diary {
    number: secrets.number,
    rounds_called: played.board.rounds() + if is_speaking { 1 } else { 0 },
    trades: played.trades.map(trade => Entry(trade)),
    edition: secrets.edition(),
  }
}

// Returns none if the diary tells of something that the rules don't allow.
pub fn Diary.replay(self) -> Game? {
  claim identical(result, retold(Night(@number, @edition), @trades, @rounds_called))

  secrets = Night(@number, @edition)
  var played = try opening_game(secrets)
  for at, entry in @trades {
    invariant identical(some(played), after_entries(secrets, @trades[..at]))

    proof a_bad_entry_spoils_the_rest(secrets, @trades, at + 1)
    played = try catch_up(played, secrets, entry.rounds)
    played = try played.after_order(entry.order())
  }

  catch_up(played, secrets, @rounds_called)
}

// This is optional only so that a proof can call it without knowing that it returns.
fn opening_game(secrets: Night) -> Game? { Game(secrets.opening) }

// Hears the night's next jury, or after the last of them its next call.
pub fn after_round(take played: Game, secrets: Night) -> Game? {
  claim if result is some(next) {
    next.board.rounds() == played.board.rounds() + 1 and next.trades == played.trades
  }

  claim if result is some(next) and secrets.began_as(played.board) { secrets.began_as(next.board) }

  if secrets.ballots.get(played.board.ballots.size) is some(ballot) {
    return played.after_jury(ballot)
  }

  played.after_call(try secrets.call_after(played.board.televotes.size))
}

// Hears the night's rounds until this many have been heard.
fn catch_up(take played: Game, secrets: Night, rounds: Int) -> Game? {
  claim identical(result, caught_up(played, secrets, rounds))

  heard = played.board.rounds()
  if not (heard <= rounds <= secrets.rounds()) { return none }
  var next = played
  for turn in heard..rounds {
    invariant identical(some(next), caught_up(old played, secrets, turn))

    next = try after_round(next, secrets)
  }

  next
}

// The rest of this file is only for proofs. It lets a Show keep the claim that it can be retold,
// from which promises.stet proves that a saved night comes back.

pub spec fn entries(trades: [Trade]) -> [Entry] { trades.map(trade => Entry(trade)) }

// The game that these entries lead to, once this many rounds have been heard.
pub spec fn retold(secrets: Night, trades: [Entry], rounds: Int) -> Game? {
  caught_up(try after_entries(secrets, trades), secrets, rounds)
}

spec fn after_entries(secrets: Night, trades: [Entry]) -> Game? {
  last = trades.last() else return opening_game(secrets)
  before = try after_entries(secrets, trades[..trades.size - 1])
  (try caught_up(before, secrets, last.rounds)).after_order(last.order())
}

spec fn caught_up(played: Game, secrets: Night, rounds: Int) -> Game? {
  decreases rounds

  if not (played.board.rounds() <= rounds <= secrets.rounds()) { return none }
  if rounds == played.board.rounds() { return played }
  after_round(try caught_up(played, secrets, rounds - 1), secrets)
}

// Whether playing a game's trades again, on this night, gives that very game.
pub spec fn can_be_retold(secrets: Night, played: Game) -> Bool {
  identical(retold(secrets, entries(played.trades), played.board.rounds()), some(played))
}

pub proof fn orders_can_be_retold(secrets: Night, played: Game, orders: [Order]) {
  require can_be_retold(secrets, played)
  claim if played.after_each(orders) is some(end) { can_be_retold(secrets, end) }

  if orders.size > 0 {
    orders_can_be_retold(secrets, played, orders[..orders.size - 1])
  }
}

pub proof fn a_round_can_be_retold(secrets: Night, played: Game) {
  require can_be_retold(secrets, played) and played.board.rounds() < secrets.rounds()
  claim if after_round(played, secrets) returns some(next) { can_be_retold(secrets, next) }
}

proof fn catching_up_only_hears_rounds(played: Game, secrets: Night, rounds: Int) {
  require secrets.began_as(played.board)
  claim if caught_up(played, secrets, rounds) is some(end) {
    end.trades == played.trades and secrets.began_as(end.board) and end.board.rounds() == rounds
  }

  if rounds > played.board.rounds() { catching_up_only_hears_rounds(played, secrets, rounds - 1) }
}

pub proof fn retelling_is_faithful(secrets: Night, trades: [Entry], rounds: Int) {
  claim if retold(secrets, trades, rounds) is some(end) {
    entries(end.trades) == trades and secrets.began_as(end.board) and end.board.rounds() == rounds
  }

  if trades.last() is some(last) {
    retelling_is_faithful(secrets, trades[..trades.size - 1], last.rounds)
  }

  if after_entries(secrets, trades) is some(played) {
    catching_up_only_hears_rounds(played, secrets, rounds)
  }
}

proof fn a_bad_entry_spoils_the_rest(secrets: Night, trades: [Entry], count: Int) {
  require 0 <= count <= trades.size
  claim if after_entries(secrets, trades[..count]) is none {
    after_entries(secrets, trades) is none
  }

  if count < trades.size {
    a_bad_entry_spoils_the_rest(secrets, trades[..trades.size - 1], count)
  }
}
