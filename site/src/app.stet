import widgets/tooltips
import ./draft
import ./evening
import ./rules/night { NightNumber }
import ./rules/shows { Show }
import ./views/board { Board }
import ./views/finale { Finale }
import ./views/lost_save { LostSave }
import ./views/payoff_chart { PayoffChart }
import ./views/slip { Slip }
import ./views/stage { Stage }
import ./views/top_bar { TopBar }
import ./views/whispers { Whispers }

// Every handler makes its trades, and calls its juries, through the functions that then save them.
claim never uses Show.trade except [evening.trade]
claim never uses Show.call_next except [evening.call_next]

// None of them moves until it has looked for a save that this tab missed, and found none.
claim before evening.trade(_) { evening.was_up_to_date returned true }
claim before evening.call_next() { evening.was_up_to_date returned true }
claim before evening.start(_) { evening.was_up_to_date returned true }

view Page() {
  <div class="dark arena">
    // A move made any sooner could take the place of a later save.
    if evening.is_loaded { <Evening/> }
    <tooltips.Tooltips/>
  </div>
}

view Evening() {
  <TopBar on.start={start(value)}/>
  if evening.has_lost_save { <LostSave/> }
  if evening.is_reviewing and evening.play.board.winner() is some(winner) {
    <Finale
      winner={winner}
      on.back={evening.set_reviewing(false)}
      on.again={start(evening.random_number())}
    />
  } else {
    <main class="floor">
      <Whispers/>
      <Stage/>
      <Board/>
      <Slip/>
      <PayoffChart/>
    </main>
  }
}

fn start(number: NightNumber) {
  if not evening.was_up_to_date() { return }
  evening.start(number)
  draft.set_mode(:buy)
  draft.clear()
}
