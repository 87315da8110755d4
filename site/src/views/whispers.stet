// The player's private rumors.
import ../evening
import ../rules/rumors { Rumor, Source }
import ./flags { Flag }
import ./slip

pub view Whispers() {
  <section class="rumors" aria-label="Your private rumors">
    for rumor in evening.gossip {
      if rumor.juries <= evening.play.board.ballots.size {
        <button class="plain rumor" on.click={slip.open_for(rumor.subject)}>
          <Whisper rumor={rumor}>"right {rumor.source.tenths} times in 10"</Whisper>
        </button>
      } else {
        <p class="rumor awaited">
          "Only you hear these rumors. One more arrives after jury {rumor.juries}."
        </p>
      }
    }
  </section>
}

// `children` says how far to trust it.
pub view Whisper(rumor: Rumor, children: view()) {
  <Flag country={rumor.subject}/>
  <span class="whisper">
    <q>{wording(rumor)}</q>
    <small>"{rumor.source.title} · " children()</small>
  </span>
}

fn wording(rumor: Rumor) -> Text {
  name = rumor.subject.title
  match rumor.story {
    :underrated => "{name} is underrated. {praise(rumor.source)}"
    :overrated => "{name} is overrated. {scorn(rumor.source)}"
    :gets_twelve_from(jury) => "I saw the envelope. {jury.title}’s twelve goes to {name}."
  }
}

table praise(source: Source) -> Str {
  :engineer    => "That high note was live."
  :interpreter => "The jurors keep humming it."
  :stylist     => "The whole green room wept."
  :driver      => "I had a juror singing it in the back."
}

table scorn(source: Source) -> Str {
  :engineer    => "They were flat for the juries."
  :interpreter => "The jurors have read the lyrics."
  :stylist     => "The wind machine won."
  :driver      => "Their own manager left early."
}
