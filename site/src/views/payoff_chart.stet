// The bar chart of the player's result under each winner.
import ../draft
import ../evening
import ../rules/payoffs { Outcome }
import ./flags { Flag }
import ./money

pub view PayoffChart() {
  live is_preview = draft.preview is not none
  live chart = payoffs.chart(evening.play, draft.preview else evening.play)

  <section class="panel payoffs" class.preview={@is_preview} aria-labelledby="payoffs-title">
    <header>
      <h2 id="payoffs-title">"Your result if the winner is…"</h2>
      <p>{advice(@is_preview)}</p>
    </header>
    <ul style.--zero="{@chart.zero.round_to(1)}%">
      for column in @chart.columns {
        <li id="payoff-{column.winner.name}" class.out={column.outcome is none}>
          <span class="winner"><Flag country={column.winner}/>{column.winner.title}</span>
          <div class="track">
            if column.outcome is some(outcome) {
              <Bars outcome={outcome} is_preview={@is_preview}/>
            } else {
              <span class="result">"out"</span>
            }
          </div>
        </li>
      }
    </ul>
  </section>
}

view Bars(outcome: Outcome, is_preview: Bool) {
  (present, planned, reach) = (outcome.present, outcome.planned, outcome.reach())

  if is_preview and present.profit != 0 {
    <div
      class="outline"
      style.--start="{present.start.round_to(1)}%"
      style.--length="{present.length.round_to(1)}%"
    ></div>
  }
  <div
    class="bar {money.tone(planned.profit)}"
    style.--start="{planned.start.round_to(1)}%"
    style.--length="{planned.length.round_to(1)}%"
  ></div>

  // The amount stands beyond the outline too, which would otherwise cross it out.
  <div
    class="reach {money.tone(planned.profit)}"
    style.--start="{reach.start.round_to(1)}%"
    style.--length="{reach.length.round_to(1)}%"
  >
    <span class="result">{money.brief(planned.profit)}</span>
  </div>
}

fn advice(is_preview: Bool) -> Str {
  if is_preview { return "Preview: you haven’t made this trade yet" }
  if evening.play.board.is_final() { return "The votes are in." }
  if evening.play.trades.is_empty() { return "Pick a country to see what a bet would do." }
  if evening.play.worst_profit() > 0 { return "All green. You win whoever wins." }
  "Turn every bar green, and you can’t lose."
}
