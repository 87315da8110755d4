// The jury or the televote's call that's on the line, and the button that calls the next one.
import ../draft
import ../evening
import ../rules/broadcast { Reading }
import ../rules/countries { Country }
import ./continent { Continent }
import ./flags { Flag }
import ./viewers { Envelopes, Prospects }

// The last jury's points stay on the stage until the televote's first call.
pub view Stage() {
  live has_reached_televote = evening.play.board.has_reached_televote()
  live is_televote_on = @has_reached_televote and evening.latest is none

  <section id="stage" class="panel stage" aria-label="The voting">
    if @has_reached_televote { <RunningOrder/> } else { <RollCall/> }
    <div class="caption">
      if evening.latest is some(reading) {
        jury = reading.jury
        <p><Flag country={jury}/><span><b>"{jury.title}: "</b>"“{greeting(jury)}”"</span></p>
      } else if @is_televote_on {
        <p><span><b>"The televote: "</b>"call {viewers.call_number} of 6"</span></p>
      } else {
        <p>"Twelve songs have been sung. Twelve juries are on the line."</p>
      }
      <h2 aria-live="polite">
        if @is_televote_on {
          {viewers.headline()}
        } else if evening.latest is some(reading) {
          {headline(reading)}
        } else if evening.play.trades.is_empty() {
          "Place your first bet"
        } else {
          "Over to the juries"
        }
      </h2>
    </div>
    if @is_televote_on { <Envelopes/> } else { <Continent/> }
    if @has_reached_televote { <Prospects/> }
    <Controls/>
  </section>
}

// The juries, in the order in which they're called.
view RollCall() {
  live board = evening.play.board

  <ol class="roll" aria-label="Order of the juries">
    for jury in @board.ballots.map(ballot => ballot.jury) + @board.waiting {
      has_voted = not @board.waiting.has(jury)
      status = "{jury.title} {if has_voted { "has voted" } else { "is still to vote" }}"
      <li class.voted={has_voted} aria-current={@board.next_jury() == jury} data-tip={status}>
        <Flag country={jury}/><span class="sr-only">{status}</span>
      </li>
    }
  </ol>
}

view RunningOrder() {
  <ol class="roll" aria-label="Order of the televote">
    for turn, country in evening.running_order key turn {
      is_read = turn < evening.televotes.size
      status = "{country.title} {if is_read { "has had its televote" } else { "is still to come" }}"
      <li class.voted={is_read} aria-current={turn == evening.televotes.size} data-tip={status}>
        <Flag country={country}/><span class="sr-only">{status}</span>
      </li>
    }
  </ol>
}

view Controls() {
  live is_speaking = evening.speaking is not none

  <footer>
    <span class="progress">
      if evening.play.board.has_reached_televote() {
        "{evening.calls_heard} of 6 calls"
      } else {
        "{evening.play.board.ballots.size} of 12 juries"
      }
    </span>
    if not evening.play.board.is_final() {
      // A button that's disabled loses the focus, and this one is pressed many times running.
      <button id="call" class="primary" aria-disabled={@is_speaking} on.click={call_next()}>
        {call_label(@is_speaking)}
      </button>
    } else {
      <button class="primary" autofocus on.click={evening.set_reviewing(true)}>
        "See how you did"
      </button>
    }
    if @is_speaking {
      <button class="ghost small" on.click={evening.skip_reading()}>"Skip"</button>
    }
  </footer>
}

fn call_label(is_speaking: Bool) -> Text {
  if evening.play.board.next_jury() is some(jury) {
    return if is_speaking { "{jury.title} is voting…" } else { "Call {jury.title}’s jury" }
  }

  if is_speaking { return "Reading the televote…" }
  match evening.calls_heard {
    0 => "Start the televote"
    5 => "Make the last call"
    else => "Make the next call"
  }
}

// A slip that's half filled in was meant for the old prices.
fn call_next() {
  if not evening.was_up_to_date() { return }
  if evening.speaking is none { draft.clear() }
  evening.call_next()

  // On a phone, the button can be pressed from anywhere on the page.
  if evening.speaking is some(:viewers(_)) { Window.scroll_into_view("stage") }
}

fn headline(reading: Reading) -> Text {
  named = reading.named.last() else return "{reading.jury.capital} calling!"
  match reading.award_to(named) {
    8 => "Eight points to {named.title}"
    10 => "Ten to {named.title}. And twelve to…"
    12 => "{named.title}, douze points!"
    else => "Here are our points…"
  }
}

table greeting(jury: Country) -> Str {
  :aldmark  => "We felt an emotion. It has passed."
  :brisavia => "Can you hear me over the wind?"
  :corvenna => "What a gloriously dark evening."
  :drumlia  => "First, a quick hello to my mother."
  :elsinia  => "We agonized. We always do."
  :fjorland => "… … Sorry, there’s a delay."
  :galdova  => "The whole village is behind me!"
  :halcyra  => "Greetings from the beach!"
  :istrel   => "But first, let me sing a little."
  :jorvania => "We love a show that runs late."
  :kestria  => "Good evening… evening… evening…"
  :lumeria  => "Darlings, you look almost divine."
}
