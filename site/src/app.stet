import widgets/tooltips
import ./draft
import ./evening
import ./rules/night { NightNumber }
import ./views/board { Board }
import ./views/finale { Finale }
import ./views/payoff_chart { PayoffChart }
import ./views/slip { Slip }
import ./views/stage { Stage }
import ./views/top_bar { TopBar }
import ./views/whispers { Whispers }

view Page() {
  <div class="dark arena">
    <TopBar on.start={start(value)}/>
    if evening.is_reviewing and evening.play.board.winner() is some(winner) {
      <Finale
        winner={winner}
        on.back={evening.set_reviewing(false)}
        on.again={start(evening.random_number())}
      />
    } else {
      <main class="floor">
        <Whispers/>
        <Stage/>
        <Board/>
        <Slip/>
        <PayoffChart/>
      </main>
    }
    <tooltips.Tooltips/>
  </div>
}

fn start(number: NightNumber) {
  evening.start(number)
  draft.set_mode(:buy)
  draft.clear()
}
