// What everyone knows before the voting starts, and how juries are known to behave.
import ./countries { Border, Country }

// A jury's mark for a song is the sum of four things: what the press made of it, a surprise that
// all the juries share, a bonus if their countries are friends, and the jury's own taste. The two
// spreads are standard deviations.
pub const marks_per_star = 22
pub const surprise_spread = 45.0
pub const friendship_bonus = 130
pub const taste_spread = 100.0

// The viewers' mark has the same stars and surprise, no friendships, and a taste of their own. With
// this much of it, the juries' winner loses on about half of all nights.
pub const viewer_taste_spread = 50.0

pub type Stars = Int where 1 <= it <= 5

// A save is played again when it's loaded, so a night keeps the rules that it began under. Each
// difference between the editions has a method of Lineup, below.
pub type Edition = first | second | third | fourth
pub const latest_edition = Edition.fourth

pub data Lineup { press: [Stars; 12], friendships: List<Border>, edition: Edition = latest_edition }

// Whether a country that could only draw level stays in the race, even if it would lose the tie.
pub fn Lineup.keeps_tie_losers(self) -> Bool { @edition == :first }

// Whether the forecast counts the twelves that are still to come, when it breaks a tie.
pub fn Lineup.forecasts_twelves(self) -> Bool { @edition != :first }

pub fn Lineup.has_televote(self) -> Bool { @edition is not (:first | :second) }

pub fn Lineup.has_offer(self) -> Bool { @edition is not (:first | :second | :third) }

pub fn Lineup.stars(self, country: Country) -> Stars { @press[Int(country)] }

pub fn Lineup.are_friends(self, a: Country, b: Country) -> Bool {
  @friendships.any(border => border.joins(a, b))
}

pub fn Lineup.friends_of(self, country: Country) -> List<Country> {
  Country.all.filter(other => @are_friends(country, other))
}

// The part of a mark that anyone could work out.
pub fn Lineup.expected_mark(self, jury: Country, singer: Country) -> Int {
  @stars(singer) * marks_per_star + if @are_friends(jury, singer) { friendship_bonus } else { 0 }
}

pub fn Lineup.expected_viewer_mark(self, singer: Country) -> Int { @stars(singer) * marks_per_star }

test "a friendship raises the marks in both directions, and no others" {
  lineup = Lineup { press: [2; 12], friendships: [Border { one: :aldmark, other: :elsinia }] }
  expect lineup.expected_mark(:aldmark, :elsinia) == 174
  expect lineup.expected_mark(:elsinia, :aldmark) == 174
  expect lineup.expected_mark(:kestria, :aldmark) == 44
  expect lineup.friends_of(:elsinia) == [:aldmark]
}
