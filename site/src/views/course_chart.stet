// Two lines that follow the player's paper profit, and the first bet's, through the night.
import ../evening
import ../rules/payoffs { Scale }
import ../rules/review { Review }
import ./flags { Cloth }
import ./money

const left = 70
const step = 50
const bottom = 220.0
const height = 200.0

pub view CourseChart(summary: Review) {
  live scale = Scale.around(summary.trading.course + summary.holding.course)

  <section class="panel course">
    <header>
      <h2>"Paper profit after each jury"</h2>
      <p><b class="trading">"━ Your trading"</b>" " <b class="holding">"┅ Your first bet"</b></p>
    </header>
    <svg
      viewBox="0 0 690 260"
      role="img"
      aria-label="Your profit and your first bet’s, after each jury"
    >
      for amount in ticks(@scale) {
        <line
          x1={left}
          x2={x(12)}
          y1={y(@scale, amount)}
          y2={y(@scale, amount)}
          class.zero={amount == 0}
        />
        <text x={left - 8} y={y(@scale, amount) + 4.0}>{money.brief(amount)}</text>
      }
      for index, ballot in evening.play.board.ballots key index {
        <g transform="translate({x(index + 1) - 15},236)">
          <title>"{ballot.jury.title}’s jury"</title>
          <Cloth country={ballot.jury}/>
        </g>
      }
      <polyline class="trading" points={points(@scale, summary.trading.course)}/>
      <polyline class="holding" points={points(@scale, summary.holding.course)}/>
    </svg>
  </section>
}

// Zero has a label, and so does each extreme that's far enough from it to be read.
fn ticks(scale: Scale) -> List<Int> {
  [scale.high, scale.low].filter(amount => (y(scale, amount) - y(scale, 0)).abs() > 18.0) + [0]
}

fn x(round: Int) -> Int { left + round * step }

fn y(scale: Scale, amount: Int) -> F64 { bottom - height * scale.percent(amount) / 100.0 }

fn points(scale: Scale, course: [Int]) -> Text {
  List.filled_by(course.size, round => "{x(round)},{y(scale, course[round]).to_fixed(0)}").join(" ")
}
