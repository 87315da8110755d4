// Two lines that follow the player's paper profit, and the first bet's, through the night.
import ../evening
import ../rules/payoffs { Scale }
import ../rules/review { Review }
import ../rules/scoreboard { round_of_call }
import ./flags { Cloth }
import ./money

const left = 70
const width = 600
const bottom = 220.0
const height = 200.0

pub view CourseChart(summary: Review) {
  live scale = Scale.around(summary.trading.course + summary.holding.course)
  live each_round = if evening.calls_heard > 0 { "each jury and call" } else { "each jury" }

  <section class="panel course">
    <header>
      <h2>"Paper profit after {@each_round}"</h2>
      <p><b class="trading">"━ Your trading"</b>" " <b class="holding">"┅ Your first bet"</b></p>
    </header>
    <svg
      viewBox="0 0 690 260"
      role="img"
      aria-label="Your profit and your first bet’s, after {@each_round}"
    >
      for amount in ticks(@scale) {
        <line
          x1={left}
          x2={left + width}
          y1={y(@scale, amount)}
          y2={y(@scale, amount)}
          class.zero={amount == 0}
        />
        <text x={left - 8} y={y(@scale, amount) + 4.0}>{money.brief(amount)}</text>
      }
      for index, ballot in evening.play.board.ballots key index {
        <g transform="translate({x(index + 1) - 15},236)">
          <title>"{ballot.jury.title}’s jury"</title>
          <Cloth country={ballot.jury}/>
        </g>
      }
      for call in 1..=evening.calls_heard {
        <g class="call" transform="translate({x(round_of_call(call)) - 15},236)">
          <title>"Call {call} of the televote"</title>
          <rect width="30" height="20" rx="10"/>
          <text x="15" y="10">"{call}"</text>
        </g>
      }
      <polyline class="trading" points={points(@scale, summary.trading.course)}/>
      <polyline class="holding" points={points(@scale, summary.holding.course)}/>
    </svg>
  </section>
}

// Zero has a label, and so does each extreme that's far enough from it to be read.
fn ticks(scale: Scale) -> List<Int> {
  [scale.high, scale.low].filter(amount => (y(scale, amount) - y(scale, 0)).abs() > 18.0) + [0]
}

fn x(round: Int) -> Int { left + round * width / evening.play.board.rounds() }

fn y(scale: Scale, amount: Int) -> F64 { bottom - height * scale.percent(amount) / 100.0 }

fn points(scale: Scale, course: [Int]) -> Text {
  List.filled_by(course.size, round => "{x(round)},{y(scale, course[round]).to_fixed(0)}").join(" ")
}
