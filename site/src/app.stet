import ./views/board { Board }
import ./views/payoff_chart { PayoffChart }
import ./views/slip { Slip }
import ./views/stage { Stage }
import ./views/top_bar { TopBar }
import ./views/whispers { Whispers }

view Page() {
  <div class="dark arena">
    <TopBar/>
    <main class="floor">
      <Whispers/>
      <Stage/>
      <Board/>
      <Slip/>
      <PayoffChart/>
    </main>
  </div>
}
