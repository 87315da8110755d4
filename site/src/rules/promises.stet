// What the game promises its player. Each of these is proved for every game.
import json
import ./broadcast { Speech }
import ./countries { Country }
import ./diary { Diary }
import ./game { Game, net_tickets }
import ./hedging { Hedge, Percent }
import ./market { Order }
import ./shows { Show }
import ./televote

pub proof fn prices_need_only_the_scoreboard_and_trades(one: Game, other: Game, order: Order) {
  require identical(one.board, other.board) and one.tickets == other.tickets
  claim one.price(order.country) == other.price(order.country)
  claim one.usual_quote(order) == other.usual_quote(order)
  claim if one.trades == other.trades { one.quote(order) == other.quote(order) }
}

// The same goes for the prices on screen, and for the line of earlier prices beside each.
pub proof fn shown_prices_need_only_the_scoreboard_and_trades(
  one: Game,
  one_speech: Speech?,
  other: Game,
  other_speech: Speech?,
) {
  require identical(one.board, other.board) and one.trades == other.trades
  claim broadcast.rows(one, one_speech).map(row => row.prices)
    == broadcast.rows(other, other_speech).map(row => row.prices)

  prove identical(one.earlier_chances, other.earlier_chances)
}

pub proof fn shown_points_have_only_the_awards_read_out(show: Show) {
  claim if show.speaking is some(:jury(reading)) {
    ballot = show.secrets.ballots[show.play.board.ballots.size]
    every row in broadcast.rows(show.play, show.speaking) {
      award = broadcast.read_out(ballot, reading.named.size, row.country)
      heard = show.secrets.ballots[..show.play.board.ballots.size]
      row.award == award and row.points == heard.sum(cast => cast.points_for(row.country)) + award
    }
  }
}

// During a call, the scoreboard has the viewers' awards up to the last one read, and no others.
pub proof fn shown_televotes_have_only_the_awards_read_out(show: Show) {
  claim if show.speaking is some(:viewers(named)) {
    read_out = show.secrets.televotes[..show.play.board.televotes.size + named.size]
    every row in broadcast.rows(show.play, show.speaking) {
      row.from_viewers == televote.award_to(read_out, row.country)
        and row.points == show.play.board.jury_points(row.country) + (row.from_viewers else 0)
    }
  }

  // At any other time, it has those of the calls that have finished.
  claim if show.speaking is not some(:viewers(_)) {
    every row in broadcast.rows(show.play, show.speaking) {
      row.from_viewers == show.play.board.viewer_points(row.country)
    }
  }

  if show.speaking is some(:viewers(named)) {
    heard = show.play.board.televotes
    prove heard + named == show.secrets.televotes[..heard.size + named.size]
    prove every country: Country {
      (televote.award_to(heard + named, country) else 0)
        == (televote.award_to(heard, country) else 0) + (televote.award_to(named, country) else 0)
    }
  }
}

// The result under a winner is ♪100 for each ticket on it, less what all the trades cost.
pub proof fn only_winning_tickets_pay(played: Game, winner: Country) {
  claim played.profit_if(winner)
    == 100_00 * net_tickets(played.trades, winner) - played.trades.sum(trade => trade.charge)
}

// Buying tickets and selling them straight back never makes money.
pub fn gain_from_selling_back(start: Game, country: Country, count: Size) -> Int {
  claim if succeeds { result <= 0 }

  var player = start
  player.trade(Order { country, change: count })
  player.trade(Order { country, change: -count })
  player.cash - start.cash
}

// Nor does any longer way round, through any countries, unless a round is heard on the way.
pub proof fn no_round_trip_makes_money(start: Game, orders: [Order]) {
  claim if start.after(orders) is some(end) {
    if end.tickets == start.tickets { end.cash <= start.cash }
  }
}

// A hedge that's offered is taken. It leaves exactly the worst case of its preview, and that's
// better than the one before.
pub fn hedges_as_previewed(before: Show, percent: Percent) -> Bool {
  claim result

  orders = Hedge(before.play).plan(percent)
  if orders.is_empty() or before.speaking is not none { return true }
  preview = before.play.after(orders) else return false
  var hedged = copy before
  if not hedged.trade(orders) { return false }
  worst_case = hedged.play.worst_profit()
  worst_case == preview.worst_profit() and worst_case > before.play.worst_profit()
}

// A saved night comes back just as it was, except that a round that was being read has finished.
pub fn survives_a_reload(before: Show) -> ProofOnly<Bool> {
  claim result

  var expected = copy before
  expected.finish_reading()
  reloaded = Show.resumed(before.to_diary())
  proof_only(identical(reloaded, some(expected)))
}

pub proof fn a_diary_reads_back(written: Diary) {
  claim json.try_decode<Diary>(json.encode(written)) == written
}
