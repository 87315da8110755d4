// The jury on the line, and the button that calls the next one.
import ../draft
import ../evening
import ../rules/broadcast { Reading }
import ../rules/countries { Country }
import ./continent { Continent }
import ./flags { Flag }

pub view Stage() {
  <section class="panel stage" aria-label="The voting">
    <RollCall/>
    <div class="caption">
      if evening.latest is some(reading) {
        jury = reading.jury
        <p><Flag country={jury}/><span><b>"{jury.title}: "</b>"“{greeting(jury)}”"</span></p>
      } else {
        <p>"Twelve songs have been sung. Twelve juries are on the line."</p>
      }
      <h2 aria-live="polite">
        {evening.latest.map(reading => headline(reading)) else "Place your first bet"}
      </h2>
    </div>
    <Continent/>
    <Controls/>
  </section>
}

// The juries, in the order in which they're called.
view RollCall() {
  live board = evening.play.board

  <ol class="roll" aria-label="Order of the juries">
    for jury in @board.ballots.map(ballot => ballot.jury) + @board.waiting {
      has_voted = not @board.waiting.has(jury)
      status = "{jury.title} {if has_voted { "has voted" } else { "is still to vote" }}"
      <li class.voted={has_voted} aria-current={@board.next_jury() == jury} data-tip={status}>
        <Flag country={jury}/><span class="sr-only">{status}</span>
      </li>
    }
  </ol>
}

view Controls() {
  live is_speaking = evening.speaking is not none

  <footer>
    <span class="progress">"{evening.play.board.ballots.size} of 12 juries"</span>
    if evening.play.board.next_jury() is some(jury) {
      // A button that's disabled loses the focus, and this one is pressed twelve times running.
      <button id="call" class="primary" aria-disabled={@is_speaking} on.click={call_next()}>
        if @is_speaking { "{jury.title} is voting…" } else { "Call {jury.title}’s jury" }
      </button>
    } else {
      <button class="primary" autofocus on.click={evening.set_reviewing(true)}>
        "See how you did"
      </button>
    }
    if @is_speaking {
      <button class="ghost small" on.click={evening.skip_reading()}>"Skip"</button>
    }
  </footer>
}

// A slip that's half filled in was meant for the old prices.
fn call_next() {
  if not evening.was_up_to_date() { return }
  if evening.speaking is none { draft.clear() }
  evening.call_next()
}

fn headline(reading: Reading) -> Text {
  named = reading.named.last() else return "{reading.jury.capital} calling!"
  match reading.award_to(named) {
    8 => "Eight points to {named.title}"
    10 => "Ten to {named.title}. And twelve to…"
    12 => "{named.title}, douze points!"
    else => "Here are our points…"
  }
}

table greeting(jury: Country) -> Str {
  :aldmark  => "We felt an emotion. It has passed."
  :brisavia => "Can you hear me over the wind?"
  :corvenna => "What a gloriously dark evening."
  :drumlia  => "First, a quick hello to my mother."
  :elsinia  => "We agonized. We always do."
  :fjorland => "… … Sorry, there’s a delay."
  :galdova  => "The whole village is behind me!"
  :halcyra  => "Greetings from the beach!"
  :istrel   => "But first, let me sing a little."
  :jorvania => "We love a show that runs late."
  :kestria  => "Good evening… evening… evening…"
  :lumeria  => "Darlings, you look almost divine."
}
