// The jury or the televote's call that's on the line, and the button that calls the next one.
import ../draft
import ../evening
import ../rules/broadcast { Reading }
import ../rules/countries { Country }
import ./continent { Continent }
import ./flags { Flag }
import ./viewers { Envelopes, Prospects }

// How far the voting has got. The interval runs from the last jury to the televote's first call,
// and that jury's points stay on the stage through it. A night with no televote ends in `juries`.
type Phase = opening | juries(Reading) | interval(Reading) | televote

live phase: Phase = match (evening.play.board.has_reached_televote(), evening.latest) {
  (false, none) => :opening
  (false, some(reading)) => :juries(reading)
  (true, some(reading)) => :interval(reading)
  (true, none) => :televote
}

live is_past_the_juries = @phase is :interval(_) | :televote
live is_speaking = evening.speaking is not none

pub view Stage() {
  <section id="stage" class="panel stage" aria-label="The voting">
    <Roll/>
    <div class="caption">
      <Speaker/>
      <h2 aria-live="polite">{headline()}</h2>
    </div>
    if @phase is :televote { <Envelopes/> } else { <Continent/> }
    if @is_past_the_juries { <Prospects/> }
    <Controls/>
  </section>
}

view Roll() {
  live board = evening.play.board

  if @is_past_the_juries {
    <Turns
      label="Order of the televote"
      order={evening.running_order}
      done={evening.televotes.size}
      done_words="has had its televote"
      waiting_words="is still to come"
    />
  } else {
    <Turns
      label="Order of the juries"
      order={@board.ballots.map(ballot => ballot.jury) + @board.waiting}
      done={@board.ballots.size}
      done_words="has voted"
      waiting_words="is still to vote"
    />
  }
}

// A row of flags, of which the first `done` have had their turn.
view Turns(label: Str, order: [Country], done: Int, done_words: Str, waiting_words: Str) {
  <ol class="roll" aria-label={label}>
    for turn, country in order key country {
      status = "{country.title} {if turn < done { done_words } else { waiting_words }}"
      <li class.voted={turn < done} aria-current={turn == done} data-tip={status}>
        <Flag country={country}/><span class="sr-only">{status}</span>
      </li>
    }
  </ol>
}

view Speaker() {
  match @phase {
    :opening => <p>"Twelve songs have been sung. Twelve juries are on the line."</p>
    :juries(reading) | :interval(reading) => <Greeting jury={reading.jury}/>
    :televote => <p><span><b>"The televote: "</b>"call {viewers.call_number} of 6"</span></p>
  }
}

view Greeting(jury: Country) {
  <p><Flag country={jury}/><span><b>"{jury.title}: "</b>"“{greeting(jury)}”"</span></p>
}

fn headline() -> Text {
  match @phase {
    :opening if evening.play.trades.is_empty() => "Place your first bet"
    :opening => "Over to the juries"
    :juries(reading) | :interval(reading) => jury_headline(reading)
    :televote => viewers.headline()
  }
}

fn jury_headline(reading: Reading) -> Text {
  named = reading.named.last() else return "{reading.jury.capital} calling!"
  match reading.award_to(named) {
    8 => "Eight points to {named.title}"
    10 => "Ten to {named.title}. And twelve to…"
    12 => "{named.title}, douze points!"
    else => "Here are our points…"
  }
}

view Controls() {
  <footer>
    <span class="progress">
      if @is_past_the_juries {
        "{evening.calls_heard} of 6 calls"
      } else {
        "{evening.play.board.ballots.size} of 12 juries"
      }
    </span>
    if not evening.play.board.is_final() {
      // A button that's disabled loses the focus, and this one is pressed many times running.
      <button id="call" class="primary" aria-disabled={@is_speaking} on.click={call_next()}>
        {call_label()}
      </button>
    } else {
      <button class="primary" autofocus on.click={evening.set_reviewing(true)}>
        "See how you did"
      </button>
    }
    if @is_speaking {
      <button class="ghost small" on.click={evening.skip_reading()}>"Skip"</button>
    }
  </footer>
}

fn call_label() -> Text {
  match @phase {
    :opening | :juries(_) => {
      jury = evening.play.board.next_jury() else panic("the button goes when everyone has voted")
      if @is_speaking { "{jury.title} is voting…" } else { "Call {jury.title}’s jury" }
    }
    :interval(_) => "Start the televote"
    :televote if @is_speaking => "Reading the televote…"
    :televote if evening.calls_heard == 5 => "Make the last call"
    :televote => "Make the next call"
  }
}

// A slip that's half filled in was meant for the old prices.
fn call_next() {
  if not evening.was_up_to_date() { return }
  if evening.speaking is none { draft.clear() }
  evening.call_next()

  // On a phone, the button can be pressed from anywhere on the page.
  if evening.speaking is some(:viewers(_)) { Window.scroll_into_view("stage") }
}

table greeting(jury: Country) -> Str {
  :aldmark  => "We felt an emotion. It has passed."
  :brisavia => "Can you hear me over the wind?"
  :corvenna => "What a gloriously dark evening."
  :drumlia  => "First, a quick hello to my mother."
  :elsinia  => "We agonized. We always do."
  :fjorland => "… … Sorry, there’s a delay."
  :galdova  => "The whole village is behind me!"
  :halcyra  => "Greetings from the beach!"
  :istrel   => "But first, let me sing a little."
  :jorvania => "We love a show that runs late."
  :kestria  => "Good evening… evening… evening…"
  :lumeria  => "Darlings, you look almost divine."
}
