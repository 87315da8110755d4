// Every trade of the night, and what it turned out to be worth.
import fields
import extra/data_table { column }
import ../evening
import ../rules/countries { Country }
import ../rules/game { Trade }
import ../rules/review
import ../rules/scoreboard { calls_among, jury_count }
import ./money

const usual_page_size = data_table.Query {}.page_size

pub data Entry { number: Int, rounds: Int, deal: Text, cash: Int, outcome: Int }
pub Entry is fields.Fields

fn Entry.new(number: Int, trade: Trade, winner: Country) -> Entry {
  verb = if trade.order.change > 0 { "Bought" } else { "Sold" }
  Entry {
    number,
    rounds: trade.rounds,
    deal: "{verb} {trade.order.change.abs()} on {trade.order.country.title}",
    cash: -trade.charge,
    outcome: review.contribution(trade, winner),
  }
}

pub view Ledger(winner: Country) {
  live trades = evening.play.trades
  live entries = List.filled_by(@trades.size, index => Entry(index, @trades[index], winner))
  live columns = [
    column("deal", "Trade"), column("rounds", "Juries heard"), column("cash", "Cash"),
    column("outcome", "In hindsight"),
  ]
  live table = data_table.table(@entries, entry => "{entry.number}", @columns)

  <section class="panel ledger">
    <h2>"Your trades"</h2>
    <data_table.Table
      table={@table}
      label="Your trades"
      empty="You made no trades."
      style.max-height="300px"
    >
      view cell(entry, field) {
        match field {
          "rounds" => "{juries_and_calls(entry.rounds)}"
          "cash" => "{money.signed(entry.cash)}"
          "outcome" => <b class={money.tone(entry.outcome)}>{money.signed(entry.outcome)}</b>
          else => "{@table.cell_text(entry, field)}"
        }
      }
    </data_table.Table>
    if @table.page_count > 1 or @trades.size > usual_page_size {
      <data_table.Footer table={@table}/>
    }
  </section>
}

fn juries_and_calls(rounds: Int) -> Text {
  calls = calls_among(rounds)
  if calls == 0 { "{rounds}" } else { "{jury_count} + {calls.with_noun("call", "calls")}" }
}

expect [0, 12, 13, 17].map(juries_and_calls) == ["0", "12", "12 + 1 call", "12 + 5 calls"]
