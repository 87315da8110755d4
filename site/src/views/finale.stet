// The last screen: who won, and whether all that trading was worth it.
import ../evening
import ../rules/countries { Country }
import ../rules/game { stake }
import ../rules/review { Review }
import ./course_chart { CourseChart }
import ./flags { Flag }
import ./ledger { Ledger }
import ./money
import ./whispers { Whisper }

pub view Finale(winner: Country, on.back, on.again) {
  live summary = Review(evening.play, winner)

  <main class="finale">
    <section class="panel champion">
      <Confetti/>
      <Flag country={winner}/>
      <div>
        <h2 tabindex="-1" autofocus>
          "{winner.title} wins with {evening.play.board.points(winner)} points"
        </h2>
        <p>"“{winner.song}” by {winner.artist}, {margin(winner)}"</p>
        if evening.play.board.viewer_points(winner) is some(from_viewers) {
          <Split winner={winner} from_viewers={from_viewers}/>
        }
      </div>
      <footer>
        <button on.click={on.back()}>"See the scoreboard"</button>
        <button class="primary" on.click={on.again()}>"Play another night"</button>
      </footer>
    </section>
    <Comparison summary={@summary}/>
    <CourseChart summary={@summary}/>
    <Truths/>
    <Ledger winner={winner}/>
  </main>
}

fn margin(winner: Country) -> Text {
  board = evening.play.board
  second = board.standings()[1]
  lead = board.points(winner) - board.points(second)
  if lead == 0
      and (board.viewer_points(winner), board.viewer_points(second)) is (some(more), some(fewer)) {
    return "ahead of {second.title} on a tiebreak, by {more} televote points to {fewer}"
  }

  if lead == 0 { return "ahead of {second.title} on a tiebreak" }
  "{lead.with_noun("point", "points")} ahead of {second.title}"
}

view Split(winner: Country, from_viewers: Int) {
  live juries_winner = evening.running_order[11]

  <p class="sources">
    <b>"{evening.play.board.jury_points(winner)}"</b>" from the juries and "
    <b>"{from_viewers}"</b>" from the viewers."
    if @juries_winner != winner { " The juries’ winner was {@juries_winner.title}." }
  </p>
}

view Confetti() {
  for piece in 0..48 {
    <i
      class="confetti"
      style.left="{piece * 37 % 100}%"
      style.top="{piece * piece * 7 % 97}%"
      style.rotate="{piece * 47}deg"
      style.animation-delay="{piece * 530 % 1500}ms"
      style.background-color={flags.color(Country.all[piece % 12])}
    ></i>
  }
}

view Comparison(summary: Review) {
  <section class="panel comparison">
    <h2>"Was the trading worth it?"</h2>
    <p class="verdict">{verdict(summary)}</p>
    <dl>
      <div class="trading">
        <dt>"Your trading"</dt>
        <dd class="figure {money.tone(summary.trading.profit)}">
          {money.signed(summary.trading.profit)}
        </dd>
        <dd>
          "After {evening.play.trades.size.with_noun("trade", "trades")}, "
          "you go home with {money.exact(stake + summary.trading.profit)}."
        </dd>
        if evening.play.saving > 0 {
          <dd class="saving">"The welcome offer saved you {money.exact(evening.play.saving)}."</dd>
        }
      </div>
      if evening.play.trades.first() is some(bet) {
        <div class="holding">
          <dt>"Just holding your first bet"</dt>
          <dd class="figure {money.tone(summary.holding.profit)}">
            {money.signed(summary.holding.profit)}
          </dd>
          <dd>
            "That was {bet.order.change.with_noun("ticket", "tickets")} "
            "on {bet.order.country.title}, for {money.exact(bet.charge)}."
          </dd>
        </div>
      }
    </dl>
  </section>
}

fn verdict(summary: Review) -> Text {
  gap = summary.advantage()
  if evening.play.trades.is_empty() { return "You came for the music, and never placed a bet." }
  if evening.play.trades.size == 1 { return "You made one bet, and held it to the end." }
  if gap > 0 {
    return "Your trading beat your first bet by {money.exact(gap)}."
  }

  if gap < 0 {
    return "Sitting on your hands would have left you {money.exact(gap)} better off."
  }

  "All that trading came out exactly level with your first bet."
}

view Truths() {
  <section class="panel">
    <h2>"Were the rumors true?"</h2>
    for rumor in evening.gossip {
      <p class="rumor">
        <Whisper rumor={rumor}>
          if evening.is_true(rumor) {
            <b class="gain">"True"</b>
          } else {
            <b class="loss">"False"</b>
          }
        </Whisper>
      </p>
    }
  </section>
}
