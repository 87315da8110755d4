import icons { Icon }
import widgets/dialog
import ../evening
import ../preferences
import ../rules/night { NightNumber }
import ./how_to_play { HowToPlay }
import ./money

pub view TopBar(on.start: NightNumber) {
  var is_choosing = false
  var is_explaining = not preferences.has_read_rules

  fn close_rules() {
    @is_explaining = false
    preferences.note_rules_read()
  }

  <header class="top-bar">
    <h1><em>"Douze Points"</em>" " <small>"Betting Night {evening.number}"</small></h1>
    if not evening.play.board.is_final() { <Purse/> }
    <nav aria-label="Game">
      <button class="ghost small" on.click={@is_explaining = true}>"Rules"</button>
      <button class="ghost small" on.click={@is_choosing = true}>"New night"</button>
      <button
        class="ghost small icon"
        aria-label="Mute"
        aria-pressed={preferences.is_muted}
        on.click={preferences.toggle_sound()}
      >
        <Icon name={if preferences.is_muted { icons.volume_x } else { icons.volume_2 }}/>
      </button>
    </nav>
  </header>
  if @is_explaining { <HowToPlay on.close={close_rules()}/> }
  if @is_choosing {
    <NewNight on.start={on.start(value)} on.close={@is_choosing = false}/>
  }
}

view Purse() {
  live worst = evening.play.worst_profit()
  live best = evening.play.best_profit()

  <dl class="purse">
    <div><dt>"Cash"</dt><dd id="cash">{money.exact(evening.play.cash)}</dd></div>
    <div class.sure={@worst > 0}>
      <dt>
        if @worst > 0 { "Sure profit" } else { "Worst case" }
      </dt>
      <dd id="worst" class={money.tone(@worst)}>{money.signed(@worst)}</dd>
    </div>
    <div>
      <dt>"Best case"</dt><dd id="best" class={money.tone(@best)}>{money.signed(@best)}</dd>
    </div>
  </dl>
}

view NewNight(on.start: NightNumber, on.close) {
  var number: NightNumber? = evening.random_number()

  fn begin() {
    on.start(@number else return)
    on.close()
  }

  <dialog.Dialog aria-label="Start a new night" on.close={on.close()}>
    <form on.submit={begin()}>
      <h2>"Start a new night"</h2>
      <p>"This ends the night that you’re playing, and gives you a fresh ♪1,000."</p>
      <label>"Night number" <input inputmode="numeric" value={edit @number}/></label>
      <p class="muted">
        "A friend who enters the same number gets the same songs, rumors, juries and televote."
      </p>
      <footer>
        <button type="button" on.click={on.close()}>"Cancel"</button>
        <button class="primary" disabled={@number is none}>"Start"</button>
      </footer>
    </form>
  </dialog.Dialog>
}
