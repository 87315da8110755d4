// What the player is told in private. The bookmaker never hears any of it.
import random { Rng }
import ./ballots { top_award }
import ./countries { Country }
import ./night { Night }
import ./televote { Award }

// A source is right in `tenths` cases out of ten.
pub table Source | title: Str               | tenths: Int {
  engineer       | "A sound engineer"       | 9
  interpreter    | "An interpreter"         | 8
  stylist        | "A wig stylist"          | 7
  driver         | "A taxi driver"          | 6
  operator       | "A switchboard operator" | 7
}

// A song is underrated if the juries like it more than its stars suggest. It outpolls another if
// it gets more from the viewers.
pub type Story = underrated | overrated | gets_twelve_from(Country) | outpolls(Country)

// `juries` is how many have voted when the rumor arrives.
pub data Rumor { key source: Source, subject: Country, story: Story, juries: Size = 0 }

// Three rumors about the songs come at the start, and a leak about one of the last juries later.
// Those four sources are shuffled. If there's a televote, the operator adds a word about that.
const leak_arrives = 6
const first_leaky_jury = 8

pub fn rumors_for(secrets: Night) -> List<Rumor> {
  var rng = random.stream(secrets.number, 1)
  var sources: List<Source> = [:engineer, :interpreter, :stylist, :driver]
  rng.shuffle(edit sources)

  var told = List<Rumor>()
  for index, story in [Story.underrated, Story.underrated, Story.overrated] {
    is_right = rng.below(10) < sources[index].tenths
    unmentioned = Country.all.filter(country => not told.any(rumor => rumor.subject == country))
    subject = pick_song(secrets, unmentioned, is_right == (story == :underrated), edit rng)
    told.push(Rumor { source: sources[index], subject, story })
  }

  told.push(leak(secrets, sources[3], edit rng))
  if secrets.televotes is [.., second, first] { told.push(tip(second, first, secrets, edit rng)) }
  told
}

// Gossip is about songs that matter, so this favors those that the press rates highly.
fn pick_song(secrets: Night, among: [Country], is_underrated: Bool, edit rng: Rng) -> Country {
  var songs = among.filter(country => (secrets.surprises[Int(country)] > 0) == is_underrated)
  rng.shuffle(edit songs)
  songs.sort_by(country => -secrets.opening.lineup.stars(country))
  songs[rng.below(3)]
}

fn leak(secrets: Night, source: Source, edit rng: Rng) -> Rumor {
  ballot = secrets.ballots[rng.between(first_leaky_jury, secrets.ballots.size - 1)]
  top_place = ballot.recipients.size - 1
  place = if rng.below(10) < source.tenths { top_place } else { rng.below(top_place) }
  Rumor {
    source,
    subject: ballot.recipients[place],
    story: :gets_twelve_from(ballot.jury),
    juries: leak_arrives,
  }
}

// Which of the juries' top two gets more from the viewers.
fn tip(one: Award, other: Award, secrets: Night, edit rng: Rng) -> Rumor {
  is_right = rng.below(10) < Source.operator.tenths
  (named, rival) = if is_right == (one.points > other.points) { (one, other) } else { (other, one) }
  Rumor {
    source: :operator,
    subject: named.country,
    story: :outpolls(rival.country),
    juries: secrets.ballots.size,
  }
}

pub fn Rumor.is_true(self, secrets: Night) -> Bool {
  match @story {
    :underrated => secrets.surprises[Int(@subject)] > 0
    :overrated => secrets.surprises[Int(@subject)] < 0
    :gets_twelve_from(jury) => secrets.ballots.any(
      ballot => ballot.jury == jury and ballot.points_for(@subject) == top_award
    )
    :outpolls(rival) => viewer_points(secrets, @subject) > viewer_points(secrets, rival)
  }
}

fn viewer_points(secrets: Night, country: Country) -> Int {
  televote.award_to(secrets.televotes, country) else panic("the operator only speaks of a televote")
}
