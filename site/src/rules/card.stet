// The wall of a box. Silk can pass over a twig, but a wall stands as high as any silk goes, so only
// the view from above matters here.
import ./point { Coordinate, Point }

// The middle line of a wall, or a seam that joins two of them.
pub data Card { from: Point, to: Point }

// Whether a straight stretch of silk from `a` to `b` misses it.
pub fn Card.is_missed_by(self, a: Point, b: Point) -> Bool {
  are_apart(a.x, b.x, @from.x, @to.x)
    or are_apart(a.y, b.y, @from.y, @to.y)
    or are_apart(0, 0, side_of(a, b, @from), side_of(a, b, @to))
    or are_apart(side_of(@from, @to, a), side_of(@from, @to, b), 0, 0)
}

// A wall is 3 mm thick, and its ends are square.
pub const half_thickness = 1500

// A worm needs a circle 16 mm across to curl up in.
pub const curl_radius = 8000

// Whether the wall stays out of the circle that a worm would curl up in at this place. That's exact
// for a wall that's level or upright, as a box's are.
pub fn Card.leaves_room_at(self, center: Point) -> Bool {
  @squared_gap_to(center) >= curl_radius * curl_radius
}

// The square of how far a place is from the wall, at any lift. It's 0 in the wall.
pub fn Card.squared_gap_to(self, place: Point) -> Int {
  (x, y) = (beyond_faces(place.x, @from.x, @to.x), beyond_faces(place.y, @from.y, @to.y))
  x * x + y * y
}

// How far a coordinate is outside a wall whose middle line runs from `a` to `b`.
fn beyond_faces(at: Coordinate, a: Coordinate, b: Coordinate) -> Int {
  max(max(min(a, b) - at, at - max(a, b)) - half_thickness, 0)
}

// No place in a wall that's said to leave room is within 8 mm of the worm.
pub proof fn room_is_real(card: Card, center: Point, x: Int, y: Int) {
  require card.leaves_room_at(center)
  require min(card.from.x, card.to.x) - 1500 <= x <= max(card.from.x, card.to.x) + 1500
  require min(card.from.y, card.to.y) - 1500 <= y <= max(card.from.y, card.to.y) + 1500
  claim (x - center.x) * (x - center.x) + (y - center.y) * (y - center.y) >= 8000 * 8000

  square_is_as_large(x - center.x, beyond_faces(center.x, card.from.x, card.to.x))
  square_is_as_large(y - center.y, beyond_faces(center.y, card.from.y, card.to.y))
}

proof fn square_is_as_large(offset: Int, least: Int) {
  require 0 <= least <= max(offset, -offset)
  claim offset * offset >= least * least
}

// Whether a worm can crawl straight from `a` to `b`. If it was put on top of this wall it climbs
// down on the nearer side, or on either side from the very middle.
pub fn Card.lets_by(self, a: Point, b: Point) -> Bool {
  claim if result { @is_missed_by(a, b) or not @is_missed_by(a, a) }

  if not @is_missed_by(a, a) { return true }
  is_on_top = beyond_faces(a.x, @from.x, @to.x) == 0 and beyond_faces(a.y, @from.y, @to.y) == 0
  @is_missed_by(a, b) and (is_on_top or @faces().all(face => face.is_missed_by(a, b)))
}

fn Card.faces(self) -> List<Card> {
  (left, right) = (min(@from.x, @to.x) - half_thickness, max(@from.x, @to.x) + half_thickness)
  (top, bottom) = (min(@from.y, @to.y) - half_thickness, max(@from.y, @to.y) + half_thickness)
  corners =
    [(left, top), (right, top), (right, bottom), (left, bottom)].map(((x, y)) => Point { x, y })
  List.filled_by(4, k => Card { from: corners[k], to: corners[(k + 1) % 4] })
}

// Whether the range from `a` to `b` has nothing in common with the one from `c` to `d`.
fn are_apart(a: Int, b: Int, c: Int, d: Int) -> Bool {
  max(a, b) < min(c, d) or max(c, d) < min(a, b)
}

// This is positive on one side of the line through `a` and `b`, and negative on the other.
fn side_of(a: Point, b: Point, place: Point) -> Int {
  (b.x - a.x) * (place.y - a.y) - (b.y - a.y) * (place.x - a.x)
}

// Whether the mix of `s` parts of `a` with `t` parts of `b` is right above the mix of `u` parts of
// one end of the wall with `v` parts of the other.
pub spec fn Card.meets(self, a: Point, b: Point, s: Size, t: Size, u: Size, v: Size) -> Bool {
  s + t == u + v
    and s + t > 0
    and a.x * s + b.x * t == @from.x * u + @to.x * v
    and a.y * s + b.y * t == @from.y * u + @to.y * v
}

// No place at all on a stretch that's said to miss a wall is on it.
pub proof fn missed_all_along(card: Card, a: Point, b: Point, s: Size, t: Size, u: Size, v: Size) {
  require card.is_missed_by(a, b)
  claim not card.meets(a, b, s, t, u, v)

  if card.meets(a, b, s, t, u, v) {
    mixes_differ(a.x, b.x, card.from.x, card.to.x, s, t, u, v)
    mixes_differ(a.y, b.y, card.from.y, card.to.y, s, t, u, v)
    mixes_differ(0, 0, side_of(a, b, card.from), side_of(a, b, card.to), s, t, u, v)
    mixes_differ(side_of(card.from, card.to, a), side_of(card.from, card.to, b), 0, 0, s, t, u, v)

    // The place where they meet is on both of their lines, so it's on neither side of either.
    prove side_of(a, b, card.from) * u + side_of(a, b, card.to) * v == 0
    prove side_of(card.from, card.to, a) * s + side_of(card.from, card.to, b) * t == 0
  }
}

proof fn mixes_differ(a: Int, b: Int, c: Int, d: Int, s: Size, t: Size, u: Size, v: Size) {
  require s + t == u + v and s + t > 0
  claim if are_apart(a, b, c, d) { a * s + b * t != c * u + d * v }
}

test "silk may go round the end of a wall, but not through it, over it or along it" {
  card = Card { from: Point { x: 0, y: 0 }, to: Point { x: 10, y: 0 } }
  expect card.is_missed_by(Point { x: 9, y: -2 }, Point { x: 13, y: 2 })
  expect card.is_missed_by(Point { x: 0, y: 1 }, Point { x: 10, y: 1 })
  expect card.is_missed_by(Point { x: 11, y: 0 }, Point { x: 20, y: 0 })
  expect not card.is_missed_by(Point { x: 8, y: -2 }, Point { x: 12, y: 2 })
  expect not card.is_missed_by(Point { x: 5, y: -1, z: 9000 }, Point { x: 5, y: 1, z: 9000 })
  expect not card.is_missed_by(Point { x: 9, y: 0 }, Point { x: 20, y: 0 })
}

test "a wall leaves room 8 mm from its face, its end or its corner, and no nearer" {
  card = Card { from: Point { x: 10_000, y: 0 }, to: Point { x: 0, y: 0 } }
  for (x, y) in [(5000, 9500), (-9500, 0), (16_300, -7900)] {
    expect card.leaves_room_at(Point { x, y })
    expect not card.leaves_room_at(Point { x: x - x.sign(), y: y - y.sign() })
  }
}
