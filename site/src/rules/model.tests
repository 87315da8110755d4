// Plays whole nights at random, beside a plain model that keeps its own books. The model takes the
// forecast from the program, and works out every amount from the README's words.
import json
import ./ballots { Ballot }
import ./broadcast
import ./countries { Country }
import ./diary { Diary }
import ./forecast { Chances }
import ./hedging { Hedge, Percent }
import ./market { Order }
import ./lineup { Edition }
import ./night { NightNumber }
import ./payoffs
import ./review { Review }
import ./samples { board_after, show_after }
import ./scoreboard { Scoreboard }
import ./shows { Show }
import ./televote { Call }

// `is_early` is whether it's a night with the welcome offer, and no jury has been called.
data Books {
  chances: Chances,
  cash: Int = 1000_00,
  tickets: [Int; 12] = [0; 12],
  is_early: Bool = false,
  first_bet: Country? = none,
  saving: Int = 0,
}

// What the scoring rule makes of the tickets, in payouts. It's 100 ln Σ chance × e^(tickets / 100).
fn Books.score(self) -> F64 {
  logs = List.filled_by(12, at => @chances[at].ln() + F64(@tickets[at]) / 100.0)
  top = logs.max() else panic("there are twelve")
  100.0 * (top + logs.sum(log => (log - top).exp()).ln())
}

fn money(payouts: F64) -> Int {
  (payouts * 10_000.0).round().to_int() else panic("it's finite")
}

fn Books.price(self, country: Country) -> Int {
  at = Int(country)
  money((@chances[at].ln() + (F64(@tickets[at]) - @score()) / 100.0).exp())
}

fn Books.profit_if(self, winner: Country) -> Int {
  @cash + 100_00 * @tickets[Int(winner)] - 1000_00
}

// What an order would add to the cash if there were no offer.
fn Books.usual_gain(self, order: Order) -> Int {
  var next = copy self
  next.tickets[Int(order.country)] += order.change
  amount = (money(next.score()) - money(@score())).abs()
  fee = (amount + 49) / 50
  if order.change > 0 { -max(amount + fee, order.change) } else { amount - fee }
}

// None if the bookmaker should refuse the order.
fn Books.after(self, order: Order) -> Books? {
  at = Int(order.country)
  if order.change == 0 or @chances[at] == 0.0 or @tickets[at] + order.change < 0 { return none }
  var next = self
  next.tickets[at] += order.change
  next.first_bet = @first_bet else order.country
  if @is_early and @first_bet is none { next.saving = -@usual_gain(order) / 10 }
  if @is_early and @first_bet == order.country and order.change < 0 {
    smaller_bet = Order { ..order, change: next.tickets[at] }
    next.saving = min(@saving, -Books { chances: @chances }.usual_gain(smaller_bet) / 10)
  }

  next.cash += @usual_gain(order) + next.saving - @saving
  if next.cash < 0 or next.cash == @cash { none } else { next }
}

fn Books.in_the_race(self) -> List<Country> {
  Country.all.filter(country => @chances[Int(country)] > 0.0)
}

fn Books.worst_case(self) -> Int {
  @in_the_race().map(winner => @profit_if(winner)).min() else panic("someone can win")
}

data Leveled { orders: List<Order>, worst_case: Int }

fn Books.toward(self, level: Int, percent: Percent) -> Leveled {
  wanted = @in_the_race().map(country => {
    held = @tickets[Int(country)]
    hundredths = (level - held).abs() * percent
    Order {
      country,
      change: if held > level { -hundredths.ceil_div(100) } else { hundredths / 100 },
    }
  })

  var books = copy self, orders = List<Order>()
  for order in wanted.sorted_by(order => (order.change, order.country.title)) {
    books = books.after(order) else continue
    orders.push(order)
  }

  Leveled { orders, worst_case: books.worst_case() }
}

fn Books.hedge(self, percent: Percent) -> List<Order> {
  holdings = @in_the_race().map(country => @tickets[Int(country)]).sorted()
  var tried = List<(Int, Int)>()
  for level in holdings[0]..=holdings[holdings.size - 1] {
    tried.push((-@toward(level, 100).worst_case, level))
  }

  hedge = @toward(tried.sorted()[0].1, percent)
  if hedge.worst_case > @worst_case() { hedge.orders } else { [] }
}

// A purchase spends a share of the cash, and a sale is a share of the largest holding.
type Share = Int where 0 <= it <= 120
type Move = buy(Country, Share) | sell(Share) | hedge(Percent)
type Turn = Int where 0 <= it <= 18

fn orders_for(move: Move, show: Show) -> List<Order> {
  match move {
    :buy(country, share) => {
      [Order { country, change: show.play.affordable(country, show.play.cash * share / 100) }]
    }
    :sell(share) => {
      country = Country.all.max_by(held => show.play.held(held)) else panic("there are twelve")
      [Order { country, change: -show.play.held(country) * share / 100 }]
    }
    :hedge(percent) => Hedge(show.play).plan(percent)
  }
}

fn make_move(edit show: Show, edit books: Books, move: Move, is_open: Bool) {
  orders = orders_for(move, show)
  if move is :hedge(percent) { expect orders == books.hedge(percent) }
  var next = some(books)
  for order in orders {
    next = if is_open { next?.after(order) } else { none }
  }

  expect show.trade(orders) == (next is not none)
  books = next else books
  expect show.play.cash == books.cash and show.play.tickets == books.tickets
  expect show.play.saving == books.saving
}

fn check_chart(show: Show, books: Books) {
  alive = books.in_the_race()
  amounts = (alive.map(winner => books.profit_if(winner)) + [0]).sorted()
  span = F64(amounts[amounts.size - 1] - amounts[0])
  chart = payoffs.chart(show.play, show.play)
  for winner in alive {
    bar = chart.columns[Int(winner)].outcome?.planned else panic("a contender has a bar")
    expect bar.profit == books.profit_if(winner)
    expect (bar.length * span - 100.0 * F64(bar.profit.abs())).abs() < 0.01
    foot = if bar.profit < 0 { bar.start + bar.length } else { bar.start }
    expect (foot - chart.zero).abs() < 1e-9 and bar.start >= 0.0
    expect bar.start + bar.length < 100.0 + 1e-9
  }
}

fn check_full_hedge(show: Show) {
  hedged = show.play.after(Hedge(show.play).plan(100)) else panic("a plan can be carried out")
  expect hedged.worst_profit() == hedged.best_profit()
}

fn hear_jury(edit show: Show, ballot: Ballot, edit points: [Int; 12], books: Books) {
  expect show.call_next()
  for turn, award in [1, 2, 3, 4, 5, 6, 7, 8, 10, 12] {
    show.read_next_award()
    points[Int(ballot.recipients[turn])] += award
    shown = broadcast.rows(show.play, show.speaking)
    expect shown.map(row => row.points) == points
    expect shown.map(row => row.price()) == Country.all.map(country => books.price(country))
  }

  show.finish_reading()
}

fn check_race_with_juries_to_come(board: Scoreboard, points: [Int; 12], books: Books) {
  expect books.in_the_race() == Country.all.filter(country => {
    twelves_open = board.waiting.size - if board.waiting.has(country) { 1 } else { 0 }
    points.all(rival => points[Int(country)] + 12 * twelves_open + 120 >= rival)
  })
}

// The call that follows this many others. The order comes from the juries' ballots alone.
fn next_call(show: Show, calls: Int) -> Call {
  upward = Country.all.reversed().sorted_by(country => {
    given = show.secrets.ballots.map(ballot => ballot.points_for(country))
    (given.sum(), given.count(points => points == 12))
  })

  [lower, higher] = upward[2 * calls..2 * calls + 2].map(country => {
    show.secrets.televotes.first_where(award => award.country == country) else panic("all get one")
  }) else panic("a call reads two")

  Call { lower, higher }
}

fn hear_call(edit show: Show, call: Call, edit points: [Int; 12], books: Books) {
  expect show.call_next()
  for award in [call.lower, call.higher] {
    expect broadcast.rows(show.play, show.speaking)[Int(award.country)].from_viewers is none
    show.read_next_award()
    points[Int(award.country)] += award.points
    shown = broadcast.rows(show.play, show.speaking)
    expect shown[Int(award.country)].from_viewers == award.points
    expect shown.map(row => row.points) == points
    expect shown.map(row => row.price()) == Country.all.map(country => books.price(country))
  }

  show.finish_reading()
}

// Returns the night as it ended.
fn play_beside_the_model(number: NightNumber, edition: Edition, moves: [(Turn, Move)]) -> Show {
  last = if edition == :second { 12 } else { 18 }
  var show = show_after(number, 0, edition)
  var board = copy show.secrets.opening, points = [0; 12]
  var books = Books { chances: forecast.forecast(board), is_early: edition == :fourth }
  var idle = copy books  // This player stops after the first bet.
  var prices = List<List<Int>>(), course = List<Int>(), idle_course = List<Int>()
  for rounds in 0..=last {
    for (_, move) in moves.filter(((turn, _)) => min(turn, last) == rounds) {
      make_move(edit show, edit books, move, rounds < last)
      if idle.tickets.sum() == 0 { idle = copy books }
    }

    check_chart(show, books)
    check_full_hedge(show)
    prices.push(Country.all.map(country => books.price(country)))
    course.push(books.cash + money(books.score()) - 1000_00)
    idle_course.push(idle.cash + money(idle.score()) - 1000_00)
    if rounds == last { break }
    books.is_early = false
    if rounds < 12 {
      ballot = copy show.secrets.ballots[rounds]
      hear_jury(edit show, ballot, edit points, books)
      board.record(ballot)
    } else {
      call = next_call(show, rounds - 12)
      hear_call(edit show, call, edit points, books)
      board.record_call(call)
    }

    was_in_the_race = books.in_the_race()
    books.chances = forecast.forecast(board)
    expect books.in_the_race().all(country => was_in_the_race.has(country))
    if last == 18 and rounds < 11 { check_race_with_juries_to_come(board, points, books) }
    idle.chances = books.chances
  }

  for row in broadcast.rows(show.play, none) {
    expect row.prices == prices.map(round => round[Int(row.country)])
  }

  winner = board.winner() else panic("everyone has voted")
  expect points[Int(winner)] == points.max()
  summary = Review(show.play, winner)
  expect summary.trading.course == course and summary.holding.course == idle_course
  expect summary.trading.profit == books.profit_if(winner)
    and summary.trading.profit == course[last]
  expect summary.holding.profit == idle.profit_if(winner)
  expect show.play.trades.sum(trade => review.contribution(trade, winner)) == course[last]
  expect Show.resumed(json.decode<Diary>(json.encode(show.to_diary()))) == show
  show
}

type Modeled = Edition where it != :first

test "any night agrees with the model" (
  number: NightNumber,
  edition: Modeled,
  moves: [(Turn, Move); 24],
) {
  set_time_limit(120s)
  _ = play_beside_the_model(number, edition, moves)
}

test "any trading before the first jury agrees with the model" (
  number: NightNumber,
  bet: (Country, Share),
  moves: [Move; 6],
) {
  set_time_limit(120s)
  var show = show_after(number, 0, :fourth)
  var books = Books { chances: show.play.chances, is_early: true }
  make_move(edit show, edit books, :buy(bet.0, bet.1), true)
  for move in moves {
    make_move(edit show, edit books, move, true)
    check_full_hedge(show)
    expect show.play.cash <= 1000_00
  }
}

test "a night with purchases, sales and hedges agrees with the model" {
  set_time_limit(120s)
  moves: List<(Turn, Move)> = [
    (1, :buy(:fjorland, 30)), (1, :buy(:jorvania, 10)), (2, :sell(50)), (3, :buy(:kestria, 20)),
    (4, :hedge(50)), (6, :sell(120)), (7, :buy(:elsinia, 110)), (9, :hedge(100)), (11, :sell(100)),
    (12, :sell(100)), (12, :buy(:galdova, 20)), (14, :hedge(50)), (16, :buy(:elsinia, 40)),
    (17, :hedge(100)), (18, :sell(100)),
  ]
  trades =
    play_beside_the_model(each(1..=8), each(Edition.second, Edition.third), moves).play.trades
  expect trades.size > 5 and trades.any(trade => trade.order.change < 0)
}

test "a night with a discount, of which some is given back, agrees with the model" {
  set_time_limit(120s)
  moves: List<(Turn, Move)> = [
    (0, :buy(:fjorland, 120)), (0, :buy(:fjorland, 60)), (0, :sell(25)), (0, :buy(:elsinia, 20)),
    (0, :hedge(20)), (1, :sell(50)), (3, :buy(:kestria, 20)), (14, :hedge(100)),
  ]
  ended = play_beside_the_model(each(1..=4), :fourth, moves).play
  expect 0 < ended.saving < ended.trades[0].discount
}

test "a bold player's hedge is the model's" (
  number: NightNumber,
  side_bets: [(Country, Share); 2],
  turn: Turn,
  percent: Percent,
) {
  set_time_limit(120s)
  var show = show_after(number, 0, :third)
  for (country, share) in side_bets { _ = show.trade(orders_for(:buy(country, share / 10), show)) }

  // The rest of the cash goes on the country that will be leading, so that a hedge has to sell.
  later = board_after(number, turn)
  expect show.trade(orders_for(:buy(later.leader(), 100), show))
  for _ in 0..turn {
    expect show.call_next()
    show.finish_reading()
  }

  books = Books { chances: show.play.chances, cash: show.play.cash, tickets: show.play.tickets }
  expect Hedge(show.play).plan(100) == books.hedge(100)
  expect Hedge(show.play).plan(percent) == books.hedge(percent)
  check_full_hedge(show)
}

test "the winner can't be bought once it has won" {
  set_time_limit(120s)
  ended = play_beside_the_model(17, :second, [(12, :buy(:corvenna, 11))]).play
  expect ended.board.winner() == :corvenna and ended.trades.is_empty()

  winner = board_after(17, 18).leader()
  expect play_beside_the_model(17, :third, [(18, :buy(winner, 11))]).play.trades.is_empty()
}
