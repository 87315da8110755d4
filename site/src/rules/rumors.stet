// What the player is told in private. The bookmaker never hears any of it.
import random { Rng }
import ./ballots { top_award }
import ./countries { Country }
import ./night { Night }

// A source is right in `tenths` cases out of ten.
pub table Source | title: Str         | tenths: Int {
  engineer       | "A sound engineer" | 9
  interpreter    | "An interpreter"   | 8
  stylist        | "A wig stylist"    | 7
  driver         | "A taxi driver"    | 6
}

// A song is underrated if the juries like it more than its stars suggest.
pub type Story = underrated | overrated | gets_twelve_from(Country)

// `juries` is how many have voted when the rumor arrives.
pub data Rumor { key source: Source, subject: Country, story: Story, juries: Size = 0 }

// Three rumors about the songs come at the start, and a leak about one of the last juries later.
const leak_arrives = 6
const first_leaky_jury = 8

pub fn rumors_for(secrets: Night) -> List<Rumor> {
  var rng = random.stream(secrets.number, 1), sources: List<Source> = Source.all
  rng.shuffle(edit sources)

  var told = List<Rumor>()
  for index, story in [Story.underrated, Story.underrated, Story.overrated] {
    is_right = rng.below(10) < sources[index].tenths
    unmentioned = Country.all.filter(country => not told.any(rumor => rumor.subject == country))
    subject = pick_song(secrets, unmentioned, is_right == (story == :underrated), edit rng)
    told.push(Rumor { source: sources[index], subject, story })
  }

  told + [leak(secrets, sources[3], edit rng)]
}

// Gossip is about songs that matter, so this favors those that the press rates highly.
fn pick_song(secrets: Night, among: [Country], is_underrated: Bool, edit rng: Rng) -> Country {
  var songs = among.filter(country => (secrets.surprises[Int(country)] > 0) == is_underrated)
  rng.shuffle(edit songs)
  songs.sort_by(country => -secrets.opening.lineup.stars(country))
  songs[rng.below(3)]
}

fn leak(secrets: Night, source: Source, edit rng: Rng) -> Rumor {
  ballot = secrets.ballots[rng.between(first_leaky_jury, secrets.ballots.size - 1)]
  top_place = ballot.recipients.size - 1
  place = if rng.below(10) < source.tenths { top_place } else { rng.below(top_place) }
  Rumor {
    source,
    subject: ballot.recipients[place],
    story: :gets_twelve_from(ballot.jury),
    juries: leak_arrives,
  }
}

pub fn Rumor.is_true(self, secrets: Night) -> Bool {
  match @story {
    :underrated => secrets.surprises[Int(@subject)] > 0
    :overrated => secrets.surprises[Int(@subject)] < 0
    :gets_twelve_from(jury) => secrets.ballots.any(
      ballot => ballot.jury == jury and ballot.points_for(@subject) == top_award
    )
  }
}
