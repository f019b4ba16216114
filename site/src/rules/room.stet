// The room that the worm keeps free of silk for its own body.
import ./point { Point, micrometers_per_mm, squared_distance }

// A chamber is an oval of 28 by 16 mm, and is as deep as it's wide.
pub const half_length_mm = 14
pub const half_width_mm = 8

type Step = Int where -32 <= it <= 32

// The chamber's long axis runs `run` to the right for each `fall` downward.
pub data Chamber { center: Point, run: Step, fall: Step } where run != 0 or fall != 0

// A worm that spins a sheet lies on top of it, so its room is all that's in front of the supports.
pub type Room = chamber(Chamber) | in_front

// Whether a straight stretch of silk from `a` to `b` is sure to stay out of the room. It may turn
// down a long stretch that would just have missed a chamber, so the worm lays short ones.
pub fn Room.is_clear_of(self, a: Point, b: Point) -> Bool {
  match self {
    :in_front => a.z <= 0 and b.z <= 0
    :chamber(chamber) => {
      edge = chamber.edge()
      chamber.product(a, a) >= edge
        and chamber.product(b, b) >= edge
        and chamber.product(a, b) >= edge
    }
  }
}

// The dot product of two places, as seen from the center, once the oval is stretched into a ball.
fn Chamber.product(self, a: Point, b: Point) -> Int {
  (ax, ay, az) = (a.x - @center.x, a.y - @center.y, a.z - @center.z)
  (bx, by, bz) = (b.x - @center.x, b.y - @center.y, b.z - @center.z)
  along = (ax * @run + ay * @fall) * (bx * @run + by * @fall)
  across = (ay * @run - ax * @fall) * (by * @run - bx * @fall) + az * bz * @squared_step()
  along * (half_width_mm * half_width_mm) + across * (half_length_mm * half_length_mm)
}

// What `product` gives for a place on the chamber's surface with itself.
fn Chamber.edge(self) -> Int {
  scale = half_length_mm * half_width_mm * micrometers_per_mm
  scale * scale * @squared_step()
}

fn Chamber.squared_step(self) -> Int { @run * @run + @fall * @fall }

// Whether the room holds the place (x, y, z) / parts. That can lie between whole micrometers.
pub spec fn Room.holds(self, x: Int, y: Int, z: Int, parts: Int) -> Bool {
  match self {
    :in_front => z > 0
    :chamber(chamber) => {
      Chamber { center, run, fall } = chamber
      (dx, dy, dz) = (x - center.x * parts, y - center.y * parts, z - center.z * parts)
      (along, across) = (dx * run + dy * fall, dy * run - dx * fall)
      step = run * run + fall * fall

      // This is (along / 14 mm)² + (across / 8 mm)² + (dz / 8 mm)² < 1, without its fractions.
      8 * 8 * along * along + 14 * 14 * (across * across + dz * dz * step)
        < 112_000 * 112_000 * step * parts * parts
    }
  }
}

// No place at all on a stretch that's called clear is in the room. The place is the mix of `s`
// parts of `a` with `t` parts of `b`.
pub proof fn clear_all_along(room: Room, a: Point, b: Point, s: Size, t: Size) {
  require room.is_clear_of(a, b)
  claim not room.holds(a.x * s + b.x * t, a.y * s + b.y * t, a.z * s + b.z * t, s + t)

  if room is :chamber(chamber) {
    mix_is_as_large(
      chamber.product(a, a),
      chamber.product(a, b),
      chamber.product(b, b),
      chamber.edge(),
      s,
      t,
    )
  }
}

proof fn mix_is_as_large(aa: Int, ab: Int, bb: Int, edge: Int, s: Size, t: Size) {
  require aa >= edge and ab >= edge and bb >= edge
  claim aa * s * s + 2 * ab * s * t + bb * t * t >= edge * (s + t) * (s + t)
}

// However a chamber is turned, it really has room: no silk that's called clear is within 8 mm of
// its center.
pub proof fn chamber_is_roomy(chamber: Chamber, a: Point, b: Point) {
  require Room.chamber(chamber).is_clear_of(a, b)
  claim squared_distance(b, chamber.center) >= 8000 * 8000

  Chamber { center, run, fall } = chamber
  along = (b.x - center.x) * run + (b.y - center.y) * fall

  // The product is never more than it would be for a ball as wide as the chamber.
  prove chamber.product(b, b)
    == 196 * chamber.squared_step() * squared_distance(b, center) - 132 * along * along
  prove chamber.squared_step() > 0 and along * along >= 0
  prove chamber.squared_step() * (squared_distance(b, center) - 8000 * 8000) >= 0
}
