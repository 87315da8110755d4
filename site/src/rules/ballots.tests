fn points(ballot: Ballot) -> List<Int> { Country.all.map(country => ballot.points_for(country)) }

test "a jury passes over its own song, even if it likes that one best" {
  ballot = Ballot(:corvenna, [50, 10, 99, 30, 20, 90, 80, 0, 70, 60, 40, -5])
  expect points(ballot) == [6, 2, 0, 4, 3, 12, 10, 1, 8, 7, 5, 0]
}

test "tied marks still get different awards" {
  ballot = Ballot(each(Country.all), [7; 12])
  expect points(ballot).sorted() == [0, 0, 1, 2, 3, 4, 5, 6, 7, 8, 10, 12]
}

test "a higher mark gets more points" (jury: Country, marks: Tally, a: Country, b: Country) {
  ballot = Ballot(jury, marks)
  if a != jury and b != jury and marks[Int(a)] > marks[Int(b)] {
    expect ballot.points_for(a) > ballot.points_for(b)
  }
}
