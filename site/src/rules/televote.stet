// The viewers' awards, and who can still win while they're being read.
//
// Countries are known here by their turn, which runs from the bottom of the juries' standings to
// the top. So `jury_points[turn]` never falls, and `given[turn]` is the award read in that turn.
import ./countries { Country }

pub const top_viewer_award = 120
pub const viewer_awards = [top_viewer_award, 100, 90, 80, 70, 60, 50, 40, 30, 20, 10, 0]

pub data Award { key country: Country, points: Int }

// One call reads two countries, and `lower` is the one that the juries placed lower.
pub data Call { lower: Award, higher: Award }

pub fn award_to(awards: [Award], country: Country) -> Int? {
  awards.first_where(award => award.country == country)?.points
}

// Whether these are awards that the viewers give, and none of them is given twice.
pub spec fn are_awards(given: [Int]) -> Bool {
  given.all_distinct(points => points) and every points in given { viewer_awards.has(points) }
}

// Whether `ending` is a way for the televote to go, now that it has begun with `given`.
pub spec fn is_ending(ending: [Int], given: [Int]) -> Bool {
  ending.size == 12 and are_awards(ending) and given.is_prefix_of(ending)
}

// No two awards are equal, so they settle every tie on points.
pub spec fn wins(jury_points: [Int], ending: [Int], turn: Int) -> Bool {
  require jury_points.size == 12 and ending.size == 12 and 0 <= turn < 12

  every rival in 0..12 {
    lead = jury_points[turn] + ending[turn] - jury_points[rival] - ending[rival]
    rival == turn or lead > 0 or (lead == 0 and ending[turn] > ending[rival])
  }
}

pub spec fn wins_some_ending(jury_points: [Int], given: [Int], turn: Int) -> Bool {
  opaque

  jury_points.size == 12
    and 0 <= turn < 12
    and any ending: List<Int> { is_ending(ending, given) and wins(jury_points, ending, turn) }
}

// The largest comes first.
pub fn awards_left(given: [Int]) -> List<Int> {
  claim every points: Int {
    result.has(points) == (viewer_awards.has(points) and not given.has(points))
  }

  claim every later in 0..result.size {
    every earlier in 0..later { result[earlier] > result[later] }
  }

  claim if are_awards(given) { given.size + result.size == 12 }
  claim never panics

  proof if are_awards(given) { each_award_leaves_one_fewer(given) }
  viewer_awards.filter(points => not given.has(points))
}

pub fn can_win(jury_points: [Int], given: [Int], turn: Int) -> Bool {
  proved require jury_points.size == 12 and 0 <= turn < 12 and are_awards(given)
  proved require every later in 0..12 {
    every earlier in 0..later { jury_points[earlier] <= jury_points[later] }
  }

  claim result == wins_some_ending(jury_points, given, turn)
  claim never panics

  best = best_ending(given, turn)
  prove every ending: List<Int> {
    if is_ending(ending, given) and wins(jury_points, ending, turn) {
      wins(jury_points, best, turn)
    }
  } by {
    no_ending_is_better(jury_points, given, ending, best, turn)
  }

  for rival in 0..12 {
    // An i128 can't overflow, whatever the juries' points are.
    lead = i128(jury_points[rival]) + best[rival] - jury_points[turn] - best[turn]
    if lead > 0 or (lead == 0 and best[rival] > best[turn]) { return false }
  }

  true
}

// The ending that suits one country best. It gets the largest award if it hasn't had its own, and
// the stronger a rival is, the smaller that rival's award.
fn best_ending(given: [Int], turn: Int) -> List<Int> {
  proved require are_awards(given) and 0 <= turn < 12
  claim is_ending(result, given) and is_best(result, given, awards_left(given), turn)
  claim never panics

  left = awards_left(given)
  List.filled_by(12, at => {
    if at < given.size { return given[at] }
    if at == turn { return left[0] }
    left[at - given.size + if at < turn { 1 } else { 0 }]
  })
}

// The rest of this file is only for proofs.

spec fn beats(jury_points: [Int], ending: [Int], rival: Int, turn: Int) -> Bool {
  require jury_points.size == 12 and ending.size == 12 and 0 <= turn < 12 and 0 <= rival < 12

  lead = jury_points[rival] + ending[rival] - jury_points[turn] - ending[turn]
  lead > 0 or (lead == 0 and ending[rival] > ending[turn])
}

spec fn is_best(best: [Int], given: [Int], left: [Int], turn: Int) -> Bool {
  best.size == 12
    and given.size + left.size == 12
    and 0 <= turn < 12
    and every at in given.size..12 {
      best[at]
        == left[
          if at == turn {
            0
          } else {
            at - given.size + if at < turn { 1 } else { 0 }
          }
        ]
    }
}

pub proof fn a_winner_is_within_120(jury_points: [Int], given: [Int], turn: Int) {
  claim if wins_some_ending(jury_points, given, turn) {
    every points in jury_points { jury_points[turn] + 120 >= points }
  }
}

pub proof fn awards_only_narrow_the_race(
  jury_points: [Int],
  given: [Int],
  later: [Int],
  turn: Int,
) {
  require given.is_prefix_of(later)
  claim if wins_some_ending(jury_points, later, turn) { wins_some_ending(jury_points, given, turn) }
}

pub proof fn someone_can_win(jury_points: [Int], given: [Int]) {
  require jury_points.size == 12 and are_awards(given)
  claim any turn in 0..12 { wins_some_ending(jury_points, given, turn) }

  ending = best_ending(given, 0)
  someone_leads(jury_points, ending, 12)
}

proof fn someone_leads(jury_points: [Int], ending: [Int], count: Int) {
  require jury_points.size == 12 and ending.size == 12 and 1 <= count <= 12
  claim any turn in 0..count {
    every rival in 0..count { not beats(jury_points, ending, rival, turn) }
  }

  if count > 1 { someone_leads(jury_points, ending, count - 1) }
}

proof fn each_award_leaves_one_fewer(given: [Int]) {
  require are_awards(given)
  claim viewer_awards.count(points => not given.has(points)) == 12 - given.size

  if given.last() is some(last) {
    before = given[..given.size - 1]
    each_award_leaves_one_fewer(before)
    prove every points: Int { given.has(points) == (before.has(points) or points == last) }
  }
}

proof fn no_ending_is_better(
  jury_points: [Int],
  given: [Int],
  ending: [Int],
  best: [Int],
  turn: Int,
) {
  require jury_points.size == 12 and are_awards(given)
  require every later in 0..12 {
    every earlier in 0..later { jury_points[earlier] <= jury_points[later] }
  }

  require is_ending(ending, given) and is_ending(best, given)
  require is_best(best, given, awards_left(given), turn) and wins(jury_points, ending, turn)
  claim wins(jury_points, best, turn)

  left = awards_left(given)

  // The country gets no less in the best ending.
  prove best[turn] >= ending[turn]

  // Whatever a rival gets there, a rival at least as strong gets as much in the other ending.
  prove every rival in 0..12 {
    rival == turn or any other in rival..12 { other != turn and ending[other] >= best[rival] }
  } by {
    if rival >= given.size and rival != turn {
      some_rival_gets_as_much(
        ending,
        left,
        rival,
        turn,
        rival - given.size + if rival < turn { 1 } else { 0 },
      )
    }
  }
}

// There are too few awards below `left[place]` for all of the rivals from `from` up.
proof fn some_rival_gets_as_much(ending: [Int], left: [Int], from: Int, turn: Int, place: Int) {
  require ending.size == 12 and ending.all_distinct(points => points)
  require 0 <= from < 12 and 0 <= turn < 12 and from != turn and 0 <= place < left.size
  require every at in from..12 { left.has(ending[at]) }
  require every later in 0..left.size {
    every earlier in 0..later { left[earlier] > left[later] }
  }

  require left.size - place == 12 - from - if from < turn { 1 } else { 0 }
  claim any other in from..12 { other != turn and ending[other] >= left[place] }

  rivals = if from < turn { ending[from..turn] + ending[turn + 1..] } else { ending[from..] }
  if every other in from..12 { other == turn or ending[other] < left[place] } {
    pigeonhole(rivals, points => points, left[place + 1..])
  }
}
