// A line on the table that isn't to be crossed, at any height. It has no thickness, and may be the
// middle line of a box's wall, one of that wall's faces, or a seam between two walls.
import ./point { Point }

pub data Barrier { from: Point, to: Point }

// Whether a straight stretch of silk from `a` to `b` misses it.
pub fn Barrier.is_missed_by(self, a: Point, b: Point) -> Bool {
  are_apart(a.x, b.x, @from.x, @to.x)
    or are_apart(a.y, b.y, @from.y, @to.y)
    or are_apart(0, 0, side_of(a, b, @from), side_of(a, b, @to))
    or are_apart(side_of(@from, @to, a), side_of(@from, @to, b), 0, 0)
}

// Whether a worm that goes straight from `a` to `b` gets onto it or over it. One that was put right
// on top can climb down on either side.
pub fn Barrier.is_crossed_by(self, a: Point, b: Point) -> Bool {
  @is_missed_by(a, a) and not @is_missed_by(a, b)
}

// Whether the range from `a` to `b` has nothing in common with the one from `c` to `d`.
fn are_apart(a: Int, b: Int, c: Int, d: Int) -> Bool {
  max(a, b) < min(c, d) or max(c, d) < min(a, b)
}

// This is positive on one side of the line through `a` and `b`, and negative on the other.
fn side_of(a: Point, b: Point, place: Point) -> Int {
  (b.x - a.x) * (place.y - a.y) - (b.y - a.y) * (place.x - a.x)
}

// Whether the mix of `s` parts of `a` with `t` parts of `b` is right above the mix of `u` parts of
// one end of it with `v` parts of the other.
pub spec fn Barrier.meets(self, a: Point, b: Point, s: Size, t: Size, u: Size, v: Size) -> Bool {
  s + t == u + v
    and s + t > 0
    and a.x * s + b.x * t == @from.x * u + @to.x * v
    and a.y * s + b.y * t == @from.y * u + @to.y * v
}

// No place at all on a stretch that's said to miss a barrier is on it.
pub proof fn missed_all_along(
  barrier: Barrier,
  a: Point,
  b: Point,
  s: Size,
  t: Size,
  u: Size,
  v: Size,
) {
  require barrier.is_missed_by(a, b)
  claim not barrier.meets(a, b, s, t, u, v)

  if barrier.meets(a, b, s, t, u, v) {
    mixes_differ(a.x, b.x, barrier.from.x, barrier.to.x, s, t, u, v)
    mixes_differ(a.y, b.y, barrier.from.y, barrier.to.y, s, t, u, v)
    mixes_differ(0, 0, side_of(a, b, barrier.from), side_of(a, b, barrier.to), s, t, u, v)
    mixes_differ(
      side_of(barrier.from, barrier.to, a),
      side_of(barrier.from, barrier.to, b),
      0,
      0,
      s,
      t,
      u,
      v,
    )

    // The place where they meet is on both of their lines, so it's on neither side of either.
    prove side_of(a, b, barrier.from) * u + side_of(a, b, barrier.to) * v == 0
    prove side_of(barrier.from, barrier.to, a) * s + side_of(barrier.from, barrier.to, b) * t == 0
  }
}

proof fn mixes_differ(a: Int, b: Int, c: Int, d: Int, s: Size, t: Size, u: Size, v: Size) {
  require s + t == u + v and s + t > 0
  claim if are_apart(a, b, c, d) { a * s + b * t != c * u + d * v }
}

test "silk may go round the end of a barrier, but not through it, over it or along it" {
  barrier = Barrier { from: Point { x: 0, y: 0 }, to: Point { x: 10, y: 0 } }
  expect barrier.is_missed_by(Point { x: 9, y: -2 }, Point { x: 13, y: 2 })
  expect barrier.is_missed_by(Point { x: 0, y: 1 }, Point { x: 10, y: 1 })
  expect barrier.is_missed_by(Point { x: 11, y: 0 }, Point { x: 20, y: 0 })
  expect not barrier.is_missed_by(Point { x: 8, y: -2 }, Point { x: 12, y: 2 })
  expect not barrier.is_missed_by(Point { x: 5, y: -1, z: 9000 }, Point { x: 5, y: 1, z: 9000 })
  expect not barrier.is_missed_by(Point { x: 9, y: 0 }, Point { x: 20, y: 0 })
}
