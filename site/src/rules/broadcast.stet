// What the audience sees, including while a jury is partway through its points.
import ./ballots { Ballot, awards, top_award }
import ./countries { Country }
import ./game { Game }
import ./history
import ./market

// A ballot, and how many of its awards have been read out.
pub data Reading { ballot: Ballot, count: Size } where count <= awards.size

pub fn Reading.is_finished(self) -> Bool { @count == awards.size }

pub fn Reading.named(self) -> [Country] { @ballot.recipients[..@count] }

pub fn Reading.award_to(self, country: Country) -> Int {
  if @named().has(country) { @ballot.points_for(country) } else { 0 }
}

// `award` is from the latest jury, and `prices` has one price for each round so far.
pub data Row { key country: Country, place: Int, points: Int, award: Int, prices: List<Int> }

pub fn Row.price(self) -> Int { @prices[@prices.size - 1] }

pub fn Row.price_change(self) -> Int { @price() - @prices[max(0, @prices.size - 2)] }

// The jury that's speaking, or else the one that spoke last.
pub fn latest(played: Game, speaking: Reading?) -> Reading? {
  if speaking is not none { return speaking }
  Reading { ballot: try played.board.ballots.last(), count: awards.size }
}

// A row for each country, in running order. The game hasn't yet heard the jury that's speaking.
pub fn rows(played: Game, speaking: Reading?) -> List<Row> {
  claim result.map(row => row.country) == Country.all

  // The price on screen is the bookmaker's, whatever the jury that's speaking has said so far.
  claim every row in result { row.price() == played.price(row.country) }
  claim every row in result {
    row.prices == history.closes(played, played.trades).map(close => close.prices[Int(row.country)])
  }

  var points = [0; 12], twelves = [0; 12]
  for index, country in Country.all {
    award = speaking?.award_to(country) else 0
    points[index] = played.board.points(country) + award
    twelves[index] = played.board.twelves(country) + if award == top_award { 1 } else { 0 }
  }

  ranked = Country.all.sorted_by(country => (-points[Int(country)], -twelves[Int(country)]))
  closes = history.closes(played, played.trades)
  spec present = closes[closes.size - 1]
  prove present.is_right(played, played.trades, played.board.ballots.size)
  prove every country: Country { present.tickets[Int(country)] == played.held(country) }
  prove present.tickets == played.tickets
  prove present.prices == market.prices(played.chances, played.tickets)
  shown = latest(played, speaking)
  Country.all.map(country => Row {
    country,
    place: 1 + (ranked.find(country) else panic("every country is ranked")),
    points: points[Int(country)],
    award: shown?.award_to(country) else 0,
    prices: closes.map(close => close.prices[Int(country)]),
  })
}
