// The shape of a flat sheet, which is whatever its scaffold covers well enough.
import shading { Vec2, Vec3, vec2 }
import ../rules/card { curl_radius }
import ../rules/point { Point, micrometers_per_mm }
import ../rules/thread { Thread }
import ../support { card_radius }
import ./boxes { Boxes }

// A sheet and its scaffold stay this close to the worm.
pub const sheet_radius: F32 = 30

const spacing: F32 = 2.6
const curl_mm: F32 = F32(curl_radius) / F32(micrometers_per_mm)

// A loop that's hard against a fence still has this share of its full size.
const smallest_loop: F32 = 0.4

// A patch may be this near to a wall. In open air it stays a whole loop's swing farther off.
const wall_margin: F32 = 2
const loop_swing: F32 = 4

// A straight line that the sheet stops at. It's `distance` from the center, in direction `outward`.
data Fence { outward: Vec2, distance: F32 }

// Each wall of a box, and each seam between two, fences off all that's beyond its nearest point.
// What's left is convex, so it has no nook that the worm could get stuck in. Where a fence runs on
// through open air, the sheet curves away before it gets there.
pub type Sheet {
  pub readonly at: Point,
  pub readonly center: Vec2,
  boxes: Boxes,
  fences: List<Fence>,
}
  claim identical(@center, @at.mm().xy())

pub fn Sheet.new(at: Point, take boxes: Boxes) -> Sheet {
  center = at.mm().xy()
  var fences = List<Fence>()
  for line in boxes.lines_around(center) {
    // A line that's all behind a nearer one's fence needs none of its own.
    ends = [line.from - center, line.to - center]
    if fences.any(fence => ends.all(end => end.dot(fence.outward) > fence.distance)) { continue }
    way = line.nearest(center) - center
    fences.push(Fence {
      outward: way.normalize_or_zero(),
      distance: way.length() - card_radius * 0.5,
    })
  }

  Sheet { at, center, boxes, fences }
}

// The place in the sheet that's in line with another. A loop is flattened where it meets a fence.
pub fn Sheet.settle(self, place: Vec3) -> Vec3 {
  var way = place.xy() - @center
  for fence in @fences {
    way *= fence.distance / max(way.dot(fence.outward), fence.distance)
  }

  Vec3.of(@center + way, 0)
}

// How much of a loop's full size fits between its middle and the fences. `side` and `forward` lead
// from its middle to its edges.
pub fn Sheet.share_that_fits(self, middle: Vec2, side: Vec2, forward: Vec2) -> F32 {
  var share: F32 = 1
  for fence in @fences {
    room = fence.distance - (middle - @center).dot(fence.outward)
    needed = side.dot(fence.outward).abs() + forward.dot(fence.outward).abs()
    if needed > room { share = min(share, room / max(needed, 0.001)) }
  }

  max(share, smallest_loop)
}

// Where a ball of this radius rests on top of the sheet, as near to a place as the fences allow.
pub fn Sheet.lying_on(self, place: Vec3, radius: F32) -> Vec3 {
  var at = place.xy()
  for fence in @fences {
    at -= fence.outward * max((at - @center).dot(fence.outward) + radius - fence.distance, 0)
  }

  Vec3.of(at, radius)
}

// Whether a line of the scaffold may pass through a place. Only a wall may flatten it.
pub fn Sheet.has_slack_at(self, place: Vec2) -> Bool {
  @fences.all(fence => {
    air = @open_air(fence, place)
    air == 0 or @room_before(fence, place) >= fence.falls_back_by(air)
  })
}

// Whether the loops around a place would meet no fence, except where that runs along a wall.
fn Sheet.is_open(self, place: Vec2) -> Bool {
  @fences.all(fence => {
    step = fence.outward.perpendicular() * (loop_swing / 4)
    var air: F32 = 0
    for k in -4..=4 { air = max(air, @open_air(fence, place + step * F32(k))) }
    margin = wall_margin + min(air * 2, loop_swing) + fence.falls_back_by(@open_air(fence, place))
    @room_before(fence, place) >= margin
  })
}

fn Sheet.room_before(self, fence: Fence, place: Vec2) -> F32 {
  fence.distance - (place - @center).dot(fence.outward)
}

// How far it is to a wall, from the part of a fence that's nearest to a place.
fn Sheet.open_air(self, fence: Fence, place: Vec2) -> F32 {
  on_fence = place + fence.outward * @room_before(fence, place)
  max(@boxes.gap_to(on_fence) else 0, 0)
}

// Past the end of a wall, the sheet's edge leaves the fence at an angle, and then curves away. It
// curves more gently the farther it is from the worm.
fn Fence.falls_back_by(self, open_air: F32) -> F32 {
  min(open_air / 2, 1) + open_air * open_air / (4 * @distance)
}

// Places all over the sheet, in staggered rows.
pub fn Sheet.patches(self, scaffold: Thread) -> List<Vec3> {
  silk = scaffold.bends.map(bend => bend.at.mm().xy())

  // A worm that has had to lie back from a wall may be past its scaffold's edge. It spins under
  // itself all the same.
  is_held_back = @fences.any(fence => fence.distance < curl_mm + 2)
  var patches = List<Vec3>()
  for row in -14..=14 {
    for column in -12..=12 {
      offset = vec2(F32(column) + F32(row.floor_mod(2)) / 2, F32(row) * 0.866) * spacing
      place = @center + offset
      if offset.length() > sheet_radius or not @is_open(place) { continue }

      // It takes more silk to draw the worm far out, which rounds off the sheet's ends.
      needed = 60 * (offset.length() / sheet_radius).powi(2)
      is_under_it = is_held_back and offset.length() < curl_mm - 1
      if is_under_it or F32(silk.count(at => (at - place).length() < 4.5)) >= needed {
        patches.push(Vec3.of(place, 0))
      }
    }
  }

  patches
}
