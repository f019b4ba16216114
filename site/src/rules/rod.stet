// What silk can be fastened to: straight rods with round ends. A twig is a chain of them. A box's
// wall has square ends, as card.stet says, and its rod is the largest that fits inside it.
import ./point { Point, is_within, squared_distance }

pub type Radius = Int where 0 <= it <= 10_000
pub data Rod { from: Point, to: Point, radius: Radius }

// Whether a place is on the rod or in it.
pub fn Rod.touches(self, place: Point) -> Bool {
  along = dot(@from, place, @to)
  squared_length = dot(@from, @to, @to)
  if along <= 0 { return is_within(place, @from, @radius) }
  if along >= squared_length { return is_within(place, @to, @radius) }
  is_beside(dot(@from, place, place) - @radius * @radius, along, squared_length)
}

// Between the rod's ends, Pythagoras gives the distance from its axis.
fn is_beside(excess: Int, along: Int, squared_length: Int) -> Bool {
  claim result == (excess * squared_length <= along * along)

  i128(excess) * squared_length <= i128(along) * along
}

// The dot product of two places, as seen from a third.
fn dot(origin: Point, a: Point, b: Point) -> Int {
  (a.x - origin.x) * (b.x - origin.x)
    + (a.y - origin.y) * (b.y - origin.y)
    + (a.z - origin.z) * (b.z - origin.z)
}

// Whether a place is within the rod's radius of a place on its axis, which is the mix of `s` parts
// of one end with `t` parts of the other.
pub spec fn Rod.covers(self, place: Point, s: Int, t: Int) -> Bool {
  x = place.x * (s + t) - (@from.x * s + @to.x * t)
  y = place.y * (s + t) - (@from.y * s + @to.y * t)
  z = place.z * (s + t) - (@from.z * s + @to.z * t)
  s >= 0 and t >= 0 and s + t > 0 and x * x + y * y + z * z <= @radius * @radius * (s + t) * (s + t)
}

// A place that's said to touch a rod is within its radius of some place on its axis.
pub proof fn touching_is_real(rod: Rod, place: Point) {
  require rod.touches(place)
  claim any s: Size {
    any t: Size { rod.covers(place, s, t) }
  }

  along = dot(rod.from, place, rod.to)
  squared_length = dot(rod.from, rod.to, rod.to)
  if along <= 0 {
    prove rod.covers(place, 1, 0)
  } else if along >= squared_length {
    prove rod.covers(place, 0, 1)
  } else {
    covers_by_dots(rod, place, squared_length - along, along)
    dips_at_nearest(rod.excess(place), along, squared_length)

    // This mix is the place on the axis that's nearest.
    prove rod.covers(place, squared_length - along, along)
  }
}

// And every such place is said to touch it.
pub proof fn touching_is_found(rod: Rod, place: Point, s: Size, t: Size) {
  require rod.covers(place, s, t)
  claim rod.touches(place)

  along = dot(rod.from, place, rod.to)
  squared_length = dot(rod.from, rod.to, rod.to)
  lowest_at_nearest(rod.excess(place), along, squared_length, s, t)
}

// How much farther than its radius a place is from a rod's first end, in squares.
spec fn Rod.excess(self, place: Point) -> Int { dot(@from, place, place) - @radius * @radius }

// The excess at the mix of `s` parts with `t` along the axis is a parabola. This says whether it's
// down to zero there.
spec fn dips(excess: Int, along: Int, squared_length: Int, s: Int, t: Int) -> Bool {
  excess * (s + t) * (s + t) - 2 * along * (s + t) * t + squared_length * t * t <= 0
}

proof fn covers_by_dots(rod: Rod, place: Point, s: Int, t: Int) {
  require s >= 0 and t >= 0 and s + t > 0
  claim rod.covers(place, s, t)
    == dips(rod.excess(place), dot(rod.from, place, rod.to), dot(rod.from, rod.to, rod.to), s, t)
}

proof fn dips_at_nearest(excess: Int, along: Int, squared_length: Int) {
  require 0 < along < squared_length and is_beside(excess, along, squared_length)
  claim dips(excess, along, squared_length, squared_length - along, along)
}

proof fn lowest_at_nearest(excess: Int, along: Int, squared_length: Int, s: Int, t: Int) {
  require s >= 0 and t >= 0 and s + t > 0 and squared_length >= 0
  require dips(excess, along, squared_length, s, t)
  claim if along <= 0 { excess <= 0 }
  claim if along >= squared_length { excess - 2 * along + squared_length <= 0 }
  claim is_beside(excess, along, squared_length)

  spec parts = s + t
  spec height = excess * parts * parts - 2 * along * parts * t + squared_length * t * t
  spec off_nearest = along * parts - squared_length * t
  prove squared_length * height <= 0 and off_nearest * off_nearest >= 0

  // This completes the square.
  prove (excess * squared_length - along * along) * parts * parts
    == squared_length * height - off_nearest * off_nearest
}

test "a rod is touched along its side and round its ends, and no farther out" {
  rod = Rod { from: Point { x: 0, y: 0 }, to: Point { x: 10_000, y: 0 }, radius: 500 }
  expect rod.touches(Point { x: 3000, y: 500 })
  expect rod.touches(Point { x: 10_300, y: -400 })
  expect not rod.touches(Point { x: 3000, y: 501 })
  expect not rod.touches(Point { x: 3000, y: 0, z: 501 })
  expect not rod.touches(Point { x: -501, y: 0 })
}

test "a rod of no length is a peg" {
  peg = Rod { from: Point { x: 7, y: 7 }, to: Point { x: 7, y: 7 }, radius: 500 }
  expect peg.touches(Point { x: 7, y: 507 }) and not peg.touches(Point { x: 7, y: 508 })
}

test "a long, slanted rod is touched as exactly as a short one" {
  rod = Rod {
    from: Point { x: -300_000, y: -400_000 },
    to: Point { x: 300_000, y: 400_000 },
    radius: 500,
  }

  expect rod.touches(Point { x: 700, y: 100 }) and not rod.touches(Point { x: 701, y: 100 })
  expect rod.touches(Point { x: 300_300, y: 400_400 })
  expect not rod.touches(Point { x: 300_300, y: 400_401 })
}
