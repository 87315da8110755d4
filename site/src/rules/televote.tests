import random

// Night 7's juries, from the bottom up.
const night_7 = [20, 28, 32, 41, 43, 60, 62, 62, 68, 79, 98, 103]

fn in_the_race(jury_points: [Int], given: [Int]) -> List<Int> {
  List.filled_by(12, turn => turn).filter(turn => can_win(jury_points, given, turn))
}

test "the leader is out if one of the awards that are left must pass it" {
  given = [0, 10, 20, 30, 40, 50, 60, 70, 120, 90, 100, 80]
  expect in_the_race(night_7, []).size == 12
  expect in_the_race(night_7, given[..8]) == [8, 9, 10, 11]
  expect in_the_race(night_7, given[..10]) == [10, 11] and awards_left(given[..10]) == [100, 80]
  expect in_the_race(night_7, given) == [10] and awards_left(given).is_empty()
}

test "a country that can only draw level is out if its award would be the smaller" {
  given = [120, 90, 80, 0, 10, 20, 30, 40, 100, 50, 70, 60]
  expect in_the_race(night_7, given[..10]) == [8, 11] and in_the_race(night_7, given) == [8]
}

// Tries every way of handing out the rest of the awards, and notes who wins each.
fn try_every_ending(jury_points: [Int], given: [Int], edit winners: Set<Int>) {
  if given.size == 12 {
    totals = List.filled_by(12, turn => (jury_points[turn] + given[turn], given[turn], turn))
    winners.add(totals.sorted()[11].2)
    return
  }

  for points in [0, 10, 20, 30, 40, 50, 60, 70, 80, 90, 100, 120] {
    if not given.has(points) {
      try_every_ending(jury_points, given + [points], edit winners)
    }
  }
}

test "the race is the winners of every possible ending" (seed: Int) {
  set_time_limit(120s)

  // Points in fives make ties common.
  var rng = random.new(seed), ending = viewer_awards
  jury_points = List.filled_by(12, _ => 5 * rng.below(21)).sorted()
  rng.shuffle(edit ending)
  for count in [6, 8, 10, 12] {
    var winners = Set<Int>()
    try_every_ending(jury_points, ending[..count], edit winners)
    expect Set.of(in_the_race(jury_points, ending[..count])) == winners
  }
}
