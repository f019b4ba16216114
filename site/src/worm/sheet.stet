// The shape of a flat sheet, which is whatever its scaffold covers well enough.
import shading { Vec2, Vec3, vec2 }
import ../rules/point { Point }
import ../rules/thread { Thread }
import ../support { Limb }

// A sheet and its scaffold stay this close to the worm.
pub const sheet_radius: F32 = 30

const spacing: F32 = 2.6

// A loop that's hard against a fence still has this share of its full size.
const smallest_loop: F32 = 0.4

// A straight line that the sheet stops at. It's `distance` from the center, in direction `outward`.
data Fence { outward: Vec2, distance: F32 }

// Each wall of a box fences off all that's beyond its nearest point. What's left is convex, so it
// has no nook that the worm could get stuck in.
pub type Sheet { pub readonly at: Point, pub readonly center: Vec2, fences: List<Fence> }
  claim identical(@center, @at.mm().xy())

pub fn Sheet.new(at: Point, limbs: [Limb]) -> Sheet {
  center = at.mm().xy()
  fences = limbs.filter(limb => limb.is_card).map(card => {
    way = card.nearest(center) - center
    Fence { outward: way.normalize_or_zero(), distance: way.length() - card.radius * 0.5 }
  })

  Sheet { at, center, fences }
}

// The place in the sheet that's in line with another. A loop is flattened where it meets a fence.
pub fn Sheet.settle(self, place: Vec3) -> Vec3 {
  var way = place.xy() - @center
  for fence in @fences {
    way *= fence.distance / max(way.dot(fence.outward), fence.distance)
  }

  Vec3.of(@center + way, 0)
}

// How much of a loop's full size fits between its middle and the fences. `side` and `forward` lead
// from its middle to its edges.
pub fn Sheet.share_that_fits(self, middle: Vec2, side: Vec2, forward: Vec2) -> F32 {
  var share: F32 = 1
  for fence in @fences {
    room = fence.distance - (middle - @center).dot(fence.outward)
    needed = side.dot(fence.outward).abs() + forward.dot(fence.outward).abs()
    if needed > room { share = min(share, room / max(needed, 0.001)) }
  }

  max(share, smallest_loop)
}

// Where a ball of this radius rests on top of the sheet, as near to a place as the fences allow.
pub fn Sheet.lying_on(self, place: Vec3, radius: F32) -> Vec3 {
  var at = place.xy()
  for fence in @fences {
    at -= fence.outward * max((at - @center).dot(fence.outward) + radius - fence.distance, 0)
  }

  Vec3.of(at, radius)
}

// Whether a place is inside all the fences, by at least `margin`.
fn Sheet.is_open(self, place: Vec2, margin: F32) -> Bool {
  @fences.all(fence => (place - @center).dot(fence.outward) <= fence.distance - margin)
}

// Places all over the sheet, in staggered rows.
pub fn Sheet.patches(self, scaffold: Thread) -> List<Vec3> {
  silk = scaffold.bends.map(bend => bend.at.mm().xy())
  var patches = List<Vec3>()
  for row in -14..=14 {
    for column in -12..=12 {
      offset = vec2(F32(column) + F32(row.floor_mod(2)) / 2, F32(row) * 0.866) * spacing
      place = @center + offset
      if offset.length() > sheet_radius or not @is_open(place, 2) { continue }

      // It takes more silk to draw the worm far out, which rounds off the sheet's ends.
      needed = 60 * (offset.length() / sheet_radius).powi(2)
      if F32(silk.count(at => (at - place).length() < 4.5)) >= needed {
        patches.push(Vec3.of(place, 0))
      }
    }
  }

  patches
}
