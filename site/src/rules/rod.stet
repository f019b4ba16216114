// Every support is made of straight rods with round ends. A twig is a chain of them, and the corner
// of a box is two.
import ./point { Point, is_within }

pub type Radius = Int where 0 <= it <= 10_000
pub data Rod { from: Point, to: Point, radius: Radius }

// How far along a rod a place is, in thousandths.
const whole = 1000
type Share = Int where 0 <= it <= whole

// Whether a place is on the rod or in it.
pub fn Rod.touches(self, place: Point) -> Bool {
  is_within(place, @axis_at(@share_nearest(place)), @radius)
}

fn Rod.axis_at(self, share: Share) -> Point {
  claim min(@from.x, @to.x) <= result.x <= max(@from.x, @to.x)
  claim min(@from.y, @to.y) <= result.y <= max(@from.y, @to.y)

  Point {
    x: @from.x + (@to.x - @from.x) * share / whole,
    y: @from.y + (@to.y - @from.y) * share / whole,
    z: @from.z,
  }
}

fn Rod.share_nearest(self, place: Point) -> Share {
  (x, y) = (@to.x - @from.x, @to.y - @from.y)
  along = (place.x - @from.x) * x + (place.y - @from.y) * y
  (along * whole / max(x * x + y * y, 1)).clamp(0, whole)
}

test "a rod is touched along its side and round its ends, and no farther out" {
  rod = Rod { from: Point { x: 0, y: 0 }, to: Point { x: 10_000, y: 0 }, radius: 500 }
  expect rod.touches(Point { x: 3000, y: 500 })
  expect rod.touches(Point { x: 10_300, y: -400 })
  expect not rod.touches(Point { x: 3000, y: 501 })
  expect not rod.touches(Point { x: 3000, y: 0, z: 501 })
  expect not rod.touches(Point { x: -501, y: 0 })
}

test "a rod of no length is a peg" {
  peg = Rod { from: Point { x: 7, y: 7 }, to: Point { x: 7, y: 7 }, radius: 500 }
  expect peg.touches(Point { x: 7, y: 507 }) and not peg.touches(Point { x: 7, y: 508 })
}
