// One jury's votes.
import ./countries { Country, Tally }

pub const top_award = 12

// The awards, in the order in which they're read out.
pub const awards = [1, 2, 3, 4, 5, 6, 7, 8, 10, top_award]

// `recipients[i]` gets `awards[i]`. A jury hears eleven songs, so one of them gets nothing.
pub type Ballot { pub readonly jury: Country, pub readonly recipients: List<Country> }
  claim @recipients.size == awards.size
  claim not @recipients.has(@jury)
  claim every later in 0..@recipients.size {
    every earlier in 0..later { @recipients[earlier] != @recipients[later] }
  }

// The ballot of a jury that has given each song a mark. The highest mark gets the twelve.
pub fn Ballot.new(jury: Country, marks: Tally) -> Ballot {
  claim result.jury == jury

  var rivals: List<Country> = Country.all
  _ = rivals.remove(Int(jury))
  rivals.sort_by(country => marks[Int(country)])
  Ballot { jury, recipients: rivals[1..] }
}

pub fn Ballot.points_for(self, country: Country) -> Int {
  claim 0 <= result <= top_award

  place = @recipients.find(country) else return 0
  awards[place]
}

pub proof fn no_jury_votes_for_itself(ballot: Ballot) { claim ballot.points_for(ballot.jury) == 0 }

pub proof fn each_award_is_given_exactly_once(ballot: Ballot, award: Int) {
  require award is 1..=8 | 10 | 12
  claim any country: Country {
    every other: Country { (ballot.points_for(other) == award) == (other == country) }
  }

  place = if award == 12 { 9 } else if award == 10 { 8 } else { award - 1 }
  recipient = ballot.recipients[place]
  prove every other: Country { (ballot.points_for(other) == award) == (other == recipient) }
}

pub proof fn nothing_else_is_given(ballot: Ballot, country: Country) {
  claim ballot.points_for(country) is 0..=8 | 10 | 12
}
