// The player's result under each possible winner, laid out as a bar chart.
import ./countries { Country }
import ./game { Game }

// `start` and `length` are percentages of the chart, measured from its lowest amount.
pub data Bar { profit: Int, start: F64, length: F64 }

// `planned` is how the bar would be after the trade on the slip.
pub data Outcome { present: Bar, planned: Bar }

// The planned bar, or the present one if that reaches further on the same side of zero.
pub fn Outcome.reach(self) -> Bar {
  is_same_side = (@present.profit < 0) == (@planned.profit < 0)
  if is_same_side and @present.length > @planned.length { @present } else { @planned }
}

// A country that can no longer win has no outcome.
pub data Column { key winner: Country, outcome: Outcome? }

pub data Chart { zero: F64, columns: List<Column> }

pub fn chart(present: Game, planned: Game) -> Chart {
  claim result.columns.map(column => column.winner) == Country.all

  // Every country that can still win has bars, and they're the player's results if it does.
  claim every column in result.columns {
    (column.outcome is not none) == present.board.can_win(column.winner)
  }

  claim every column in result.columns {
    if column.outcome is some(bars) {
      bars.present.profit == present.profit_if(column.winner)
        and bars.planned.profit == planned.profit_if(column.winner)
    }
  }

  scale = Scale.around([
    present.worst_profit(), present.best_profit(), planned.worst_profit(), planned.best_profit(),
  ])

  columns = Country.all.map(winner => {
    outcome = Outcome {
      present: scale.bar(present.profit_if(winner)),
      planned: scale.bar(planned.profit_if(winner)),
    }

    Column { winner, outcome: if present.board.can_win(winner) { outcome } else { none } }
  })

  Chart { zero: scale.percent(0), columns }
}

pub data Scale { low: Int, high: Int }

// The smallest scale that has room for zero and all of these amounts.
pub fn Scale.around(amounts: [Int]) -> Scale {
  Scale { low: min(0, amounts.min() else 0), high: max(0, amounts.max() else 0) }
}

pub fn Scale.percent(self, amount: Int) -> F64 {
  if @low == @high { 50.0 } else { 100.0 * F64(amount - @low) / F64(@high - @low) }
}

fn Scale.bar(self, profit: Int) -> Bar {
  start = @percent(min(0, profit))
  Bar { profit, start, length: @percent(max(0, profit)) - start }
}
