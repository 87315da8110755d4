// The shapes of the continent, on a map that's 640 wide and 340 high.
import ../rules/countries { Country }

pub type Point = (F64, F64)

// Neighbors share two corners, and their border runs between those.
table corners(country: Country) -> List<(Int, Int)> {
  :aldmark  => [(200, 45), (245, 16), (305, 22), (340, 48), (335, 100), (275, 122), (205, 105)]
  :brisavia => [(85, 208), (155, 195), (205, 218), (195, 278), (130, 312), (62, 290), (92, 250)]
  :corvenna => [(160, 125), (205, 105), (275, 122), (280, 195), (205, 218), (155, 195)]
  :drumlia  => [(100, 108), (160, 125), (155, 195), (85, 208), (18, 188), (45, 160), (35, 125)]
  :elsinia  => [(340, 48), (385, 42), (450, 16), (485, 48), (462, 95), (400, 125), (335, 100)]
  :fjorland => [(100, 108), (62, 62), (105, 50), (120, 16), (200, 45), (205, 105), (160, 125)]
  :galdova  => [(400, 125), (462, 95), (525, 118), (515, 200), (440, 218), (395, 190)]
  :halcyra  => [(440, 218), (515, 200), (570, 228), (588, 292), (530, 285), (495, 315), (440, 262)]
  :istrel   => [(325, 212), (395, 190), (440, 218), (440, 262), (405, 285), (400, 326), (318, 268)]
  :jorvania => [(525, 118), (570, 85), (618, 112), (622, 185), (570, 228), (515, 200)]
  :kestria  => [(275, 122), (335, 100), (400, 125), (395, 190), (325, 212), (280, 195)]
  :lumeria  => [(205, 218), (280, 195), (325, 212), (318, 268), (285, 305), (235, 300), (195, 278)]
}

pub fn center(country: Country) -> Point {
  points = corners(country)
  count = F64(points.size)
  (F64(points.sum(point => point.0)) / count, F64(points.sum(point => point.1)) / count - 6.0)
}

// Each country's outline, as a polygon's points.
pub const outlines: List<Text> = Country.all.map(outline)

const steps_a_side = 14

fn outline(country: Country) -> Text {
  points = corners(country)
  var traced = List<Text>()
  for index, from in points {
    to = points[(index + 1) % points.size]
    for step in 0..steps_a_side {
      part = F64(step) / F64(steps_a_side)
      x = F64(from.0) + F64(to.0 - from.0) * part
      y = F64(from.1) + F64(to.1 - from.1) * part
      traced.push(written(weathered(x, y)))
    }
  }

  traced.join(" ")
}

// A point's shift depends only on where it is, so the two sides of a border still meet.
fn weathered(x: F64, y: F64) -> Point {
  east = 4.0 * (y / 11.0 + x / 37.0).sin() + 1.6 * (y / 3.7 + x / 9.0).sin()
  south = 3.5 * (x / 13.0 - y / 29.0).sin() + 1.5 * (x / 4.3 + y / 8.0).sin()
  (x + east, y + south)
}

// The path along which points fly from a jury to a country.
pub fn flight(from: Country, to: Country) -> Text {
  (start, end) = (center(from), center(to))
  bend = (
    (start.0 + end.0) / 2.0 + (start.1 - end.1) / 6.0,
    (start.1 + end.1) / 2.0 - (start.0 - end.0).abs() / 3.5,
  )
  "M{written(start)} Q{written(bend)} {written(end)}"
}

// The middle of the border between two countries, if they have one.
pub fn crossing(a: Country, b: Country) -> Point? {
  [from, to] = corners(a).filter(corner => corners(b).has(corner)) else return none
  weathered(F64(from.0 + to.0) / 2.0, F64(from.1 + to.1) / 2.0)
}

pub fn written(point: Point) -> Text { "{point.0.to_fixed(1)},{point.1.to_fixed(1)}" }

test "countries touch on the map just when the rules say that they're neighbors" {
  (a, b) = (each(Country.all), each(Country.all))
  expect (crossing(a, b) is not none) == countries.neighbors(a).has(b)
}
