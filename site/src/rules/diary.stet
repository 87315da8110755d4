// What's saved of a night. It holds no prices or cash, since those follow from playing it again.
import json { Json }
import ./countries { Country }
import ./game { Game }
import ./market { Order }
import ./night { Night, NightNumber }

pub data Entry { juries: Int, country: Country, change: Int }

pub data Diary { number: NightNumber, juries_called: Size, trades: List<Entry> }
pub Diary is Json

// A jury counts as soon as it's called, so that a reload can't be used to bet on points once seen.
pub fn Diary.new(number: NightNumber, played: Game, is_jury_speaking: Bool) -> Diary {
  Diary {
    number,
    juries_called: played.board.ballots.size + if is_jury_speaking { 1 } else { 0 },
    trades: played.trades.map(trade => Entry {
      juries: trade.juries,
      country: trade.order.country,
      change: trade.order.change,
    }),
  }
}

// Returns none if the diary tells of something that the rules don't allow.
pub fn Diary.replay(self) -> Game? {
  claim if result is some(end) { end.board.ballots.is_prefix_of(Night(@number).ballots) }

  secrets = Night(@number)
  var played = Game(secrets.opening)
  for juries in 0..@juries_called + 1 {
    invariant played.board.ballots.size == max(0, juries - 1)
    invariant played.board.ballots.is_prefix_of(secrets.ballots)

    if juries > 0 { played.hear(try secrets.ballots.get(juries - 1)) }
    round = @trades.filter(entry => entry.juries == juries)
    played =
      try played.after(round.map(entry => Order { country: entry.country, change: entry.change }))
  }

  if played.trades.size == @trades.size { played } else { none }
}
