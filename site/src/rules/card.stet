// The wall of a box. Silk can pass over a twig, but a wall stands as high as any silk goes, so only
// the view from above matters here.
import ./barrier { Barrier }
import ./point { Coordinate, Point }

// It's given by the ends of its middle line.
pub data Card { from: Point, to: Point }

pub fn Card.middle_line(self) -> Barrier { Barrier { from: @from, to: @to } }

// A wall is 3 mm thick, and its ends are square.
pub const half_thickness = 1500

// A worm needs a circle 16 mm across to curl up in.
pub const curl_radius = 8000

// Whether the wall stays out of the circle that a worm would curl up in at this place. That's exact
// for a wall that's level or upright, as a box's are.
pub fn Card.leaves_room_at(self, center: Point) -> Bool {
  @squared_gap_to(center) >= curl_radius * curl_radius
}

// The square of how far a place is from the wall, at any lift. It's 0 in the wall.
pub fn Card.squared_gap_to(self, place: Point) -> Int {
  (x, y) = (beyond_faces(place.x, @from.x, @to.x), beyond_faces(place.y, @from.y, @to.y))
  x * x + y * y
}

// How far a coordinate is outside a wall whose middle line runs from `a` to `b`.
fn beyond_faces(at: Coordinate, a: Coordinate, b: Coordinate) -> Int {
  max(max(min(a, b) - at, at - max(a, b)) - half_thickness, 0)
}

// No place in a wall that's said to leave room is within 8 mm of the worm.
pub proof fn room_is_real(card: Card, center: Point, x: Int, y: Int) {
  require card.leaves_room_at(center)
  require min(card.from.x, card.to.x) - 1500 <= x <= max(card.from.x, card.to.x) + 1500
  require min(card.from.y, card.to.y) - 1500 <= y <= max(card.from.y, card.to.y) + 1500
  claim (x - center.x) * (x - center.x) + (y - center.y) * (y - center.y) >= 8000 * 8000

  square_is_as_large(x - center.x, beyond_faces(center.x, card.from.x, card.to.x))
  square_is_as_large(y - center.y, beyond_faces(center.y, card.from.y, card.to.y))
}

proof fn square_is_as_large(offset: Int, least: Int) {
  require 0 <= least <= max(offset, -offset)
  claim offset * offset >= least * least
}

// Its four sides, two of which are its ends.
pub fn Card.faces(self) -> List<Barrier> {
  (left, right) = (min(@from.x, @to.x) - half_thickness, max(@from.x, @to.x) + half_thickness)
  (top, bottom) = (min(@from.y, @to.y) - half_thickness, max(@from.y, @to.y) + half_thickness)
  corners =
    [(left, top), (right, top), (right, bottom), (left, bottom)].map(((x, y)) => Point { x, y })
  List.filled_by(4, k => Barrier { from: corners[k], to: corners[(k + 1) % 4] })
}

test "a wall leaves room 8 mm from its face, its end or its corner, and no nearer" {
  card = Card { from: Point { x: 10_000, y: 0 }, to: Point { x: 0, y: 0 } }
  for (x, y) in [(5000, 9500), (-9500, 0), (16_300, -7900)] {
    expect card.leaves_room_at(Point { x, y })
    expect not card.leaves_room_at(Point { x: x - x.sign(), y: y - y.sign() })
  }
}
