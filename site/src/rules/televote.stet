// The viewers' awards, and who can still win while they're being read.
//
// Countries are known here by their turn, which runs from the bottom of the juries' standings to
// the top. So `jury_points[turn]` never falls, and `given[turn]` is the award read in that turn.
import ./countries { Country }

pub const top_viewer_award = 120
pub const viewer_awards = [top_viewer_award, 100, 90, 80, 70, 60, 50, 40, 30, 20, 10, 0]

pub data Award { key country: Country, points: Int }

// One call reads two countries, and `lower` is the one that the juries placed lower.
pub data Call { lower: Award, higher: Award }

pub fn award_to(awards: [Award], country: Country) -> Int? {
  awards.first_where(award => award.country == country)?.points
}

// Whether these are awards that the viewers give, and none of them is given twice.
pub spec fn are_awards(given: [Int]) -> Bool {
  given.all_distinct(points => points) and every points in given { viewer_awards.has(points) }
}

// Whether `ending` is a way for the televote to go, now that it has begun with `given`.
pub spec fn is_ending(ending: [Int], given: [Int]) -> Bool {
  ending.size == 12 and are_awards(ending) and given.is_prefix_of(ending)
}

// No two awards are equal, so they settle every tie on points.
pub spec fn wins(jury_points: [Int], ending: [Int], turn: Int) -> Bool {
  require jury_points.size == 12 and ending.size == 12 and 0 <= turn < 12

  every rival in 0..12 {
    lead = jury_points[turn] + ending[turn] - jury_points[rival] - ending[rival]
    rival == turn or lead > 0 or (lead == 0 and ending[turn] > ending[rival])
  }
}

// The largest comes first.
pub fn awards_left(given: [Int]) -> List<Int> {
  claim every points: Int {
    result.has(points) == (viewer_awards.has(points) and not given.has(points))
  }

  viewer_awards.filter(points => not given.has(points))
}

pub fn can_win(jury_points: [Int], given: [Int], turn: Int) -> Bool {
  proved require jury_points.size == 12 and 0 <= turn < 12 and are_awards(given)
  proved require every later in 0..12 {
    every earlier in 0..later { jury_points[earlier] <= jury_points[later] }
  }

  claim result
    == any ending: List<Int> { is_ending(ending, given) and wins(jury_points, ending, turn) }

  best = best_ending(given, turn)
  own = (jury_points[turn] + best[turn], best[turn])
  for rival in 0..12 {
    if (jury_points[rival] + best[rival], best[rival]) > own { return false }
  }

  true
}

// The ending that suits one country best. It gets the largest award if it hasn't had its own, and
// the stronger a rival is, the smaller that rival's award.
fn best_ending(given: [Int], turn: Int) -> List<Int> {
  left = awards_left(given)
  List.filled_by(12, at => {
    if at < given.size { return given[at] }
    if at == turn { return left[0] }
    left[at - given.size + if at < turn { 1 } else { 0 }]
  })
}
