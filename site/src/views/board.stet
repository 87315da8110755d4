// The scoreboard, with each country's price.
import icons { Icon }
import ../draft
import ../evening
import ../rules/broadcast { Row }
import ./flags { Flag }
import ./money
import ./slip

pub view Board() {
  live rows = broadcast.rows(evening.play, evening.speaking)

  <section class="panel board" aria-label="Scoreboard">
    <header>
      <h2>"Scoreboard"</h2>
      <span>
        if not evening.televotes.is_empty() { <b>"Televote "</b> } "Points"
      </span>
      <span>"Ticket price"</span>
    </header>
    <div role="status">
      if @rows.min_by(row => row.place)?.country is some(leader)
          and not evening.play.board.can_win(leader) {
        <p class="doomed">
          "{leader.title} leads, but is out. It has had its televote, and however the remaining "
          "awards fall, someone finishes ahead of it."
        </p>
      }
    </div>
    // The rows keep their order in the document, so that each can slide to its place.
    <ul>
      for row in @rows {
        <li id="row-{row.country.name}" style.translate="0 {(row.place - 1) * 100}%">
          <Entry row={row}/>
        </li>
      }
    </ul>
  </section>
}

view Entry(row: Row) {
  live stars = evening.play.board.lineup.stars(row.country)
  live is_out = not evening.play.board.can_win(row.country)
  live held = evening.play.held(row.country)

  <button
    class="plain entry"
    class.out={@is_out}
    aria-current={draft.country == row.country}
    on.click={slip.open_for(row.country)}
  >
    <span class="place">"{row.place}"</span>
    <Flag country={row.country}/>
    <span class="name">
      <b>{row.country.title}</b>
      <span class="stars" role="img" aria-label="{@stars} of 5 stars">{"★".repeat(@stars)}</span>
      if @held > 0 {
        <span class="held">
          <Icon name={icons.ticket}/>"{@held}"<span class="sr-only">" tickets"</span>
        </span>
      }
    </span>
    <span>
      if row.from_viewers is some(points) {
        <span class="award televote">
          "+{points}"<span class="sr-only">" from the viewers"</span>
        </span>
      } else if row.award > 0 {
        <span class="award" class.douze={row.award == 12}>"+{row.award}"</span>
      }
    </span>
    <span class="points">"{row.points}"</span>
    <span class="trend">
      if row.prices.size > 1 { <Sparkline prices={row.prices}/> }
    </span>
    <span class="quote">
      <b class="price">
        if @is_out { "out" } else { {money.exact(row.price())} }
      </b>
      change = row.price_change()
      if change != 0 and not @is_out {
        <small class="change {money.tone(change)}">
          "{if change > 0 { "▲" } else { "▼" }} {money.digits(change)}"
        </small>
      }
    </span>
  </button>
}

view Sparkline(prices: [Int]) {
  // A long shot's line stays low, where scaling it to its own peak would make it look exciting.
  top = F64(max(30_00, prices.max() else 0))
  points = List.filled_by(prices.size, round => {
    "{2 + round * 60 / (prices.size - 1)},{(24.0 - 22.0 * F64(prices[round]) / top).to_fixed(1)}"
  })

  <svg class="sparkline" viewBox="0 0 64 26" aria-hidden="true">
    <polyline points={points.join(" ")}/>
    <path d="M{points[points.size - 1]}h0"/>
  </svg>
}
