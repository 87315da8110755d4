// The player's private rumors.
import ../evening
import ../rules/rumors { Rumor, Source }
import ./flags { Flag }
import ./slip

pub view Whispers() {
  live juries = evening.play.board.ballots.size

  <section class="rumors" aria-label="Your private rumors">
    for rumor in evening.gossip.filter(rumor => rumor.juries <= @juries) {
      <button class="plain rumor" on.click={slip.open_for(rumor.subject)}>
        <Whisper rumor={rumor}>"right {rumor.source.tenths} times in 10"</Whisper>
      </button>
    }
    if evening.gossip.first_where(rumor => rumor.juries > @juries) is some(next) {
      <p class="rumor awaited">
        "Only you hear these rumors. One more arrives after jury {next.juries}."
      </p>
    }
  </section>
}

// `children` says how far to trust it.
pub view Whisper(rumor: Rumor, children: view()) {
  <Flag country={rumor.subject}/>
  <span class="whisper">
    <q>{wording(rumor)}</q>
    <small>"{rumor.source.title} · " children()</small>
  </span>
}

fn wording(rumor: Rumor) -> Text {
  name = rumor.subject.title
  match rumor.story {
    :underrated => "{name} is underrated. {praise(rumor.source)}"
    :overrated => "{name} is overrated. {scorn(rumor.source)}"
    :gets_twelve_from(jury) => "I saw the envelope. {jury.title}’s twelve goes to {name}."
    :outpolls(rival) => "{name} gets more from the viewers than {rival.title}."
  }
}

table praise(source: Source) -> Str {
  :engineer    => "That high note was live."
  :interpreter => "The jurors keep humming it."
  :stylist     => "The whole green room wept."
  :driver      => "I had a juror singing it in the back."
  :operator    => panic("the operator only speaks of the televote")
}

table scorn(source: Source) -> Str {
  :engineer    => "They were flat for the juries."
  :interpreter => "The jurors have read the lyrics."
  :stylist     => "The wind machine won."
  :driver      => "Their own manager left early."
  :operator    => panic("the operator only speaks of the televote")
}
