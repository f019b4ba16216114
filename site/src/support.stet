// What a person gives the worm to work with: twigs, and corners of boxes. Places are in
// millimeters.
import shading { Vec2, Vec3, mix, vec2 }
import ./rules/card { Card, half_thickness }
import ./rules/point { Point, micrometers_per_mm }
import ./rules/rod { Rod }
import ./segment { Segment }

pub const card_radius: F32 = F32(half_thickness) / F32(micrometers_per_mm)
const longest_limb: F32 = 4

// A twig follows a path from its thick end. A box's two walls meet at `apex`, and are two sides of
// the rectangle from there to `opposite`.
pub type Support = twig(path: List<Vec2>) | corner(apex: Vec2, opposite: Vec2)

// A straight piece of a support, as it's drawn and as the worm plans by it. `start` is how far
// along the support it begins. The rules go by its Rod, and a box's wall by its Card too.
pub data Limb { from: Vec2, to: Vec2, radius: F32, start: F32 = 0, is_card: Bool = false }

pub fn Support.limbs(self) -> List<Limb> {
  match self {
    :twig(path) => twig_limbs(rounded(rounded(path)))
    :corner(apex, opposite) => [vec2(opposite.x, apex.y), vec2(apex.x, opposite.y)].map(to => Limb {
      from: apex,
      to,
      radius: card_radius,
      is_card: true,
    })
  }
}

pub fn limbs_of(supports: [Support]) -> List<Limb> { supports.flat_map(support => support.limbs()) }

// How far it is from its surface to a place, in micrometers. That's 0 on it or in it, and none for
// a twig that goes nowhere.
pub fn Support.gap_to(self, place: Vec2) -> Int? {
  gaps = @limbs().map(limb => if limb.card() is some(wall) {
    wall.squared_gap_to(Point.from_mm(Vec3.of(place, 0))).isqrt()
  } else {
    (max(limb.gap_to(place), 0) * F32(micrometers_per_mm)).round().to_int_clamped()
  })

  gaps.min()
}

// Cuts off each corner of a path, and keeps its ends.
fn rounded(path: [Vec2]) -> List<Vec2> {
  var result = List<Vec2>()
  for k, place in path {
    if k == 0 or k == path.size - 1 {
      result.push(place)
    } else {
      result.extend([place.mix(path[k - 1], 0.22), place.mix(path[k + 1], 0.22)])
    }
  }

  result
}

// A twig tapers toward its tip, and a longer one is thicker at its base.
fn twig_limbs(path: [Vec2]) -> List<Limb> {
  var limbs = List<Limb>(), length: F32 = 0
  for k in 1..path.size {
    (from, span) = (path[k - 1], path[k] - path[k - 1])
    pieces = (span.length() / longest_limb).ceil().to_int_clamped(0, 1000)
    for piece in 0..pieces {
      step = span / F32(pieces)
      at = from + step * F32(piece)
      limbs.push(Limb { from: at, to: at + step, radius: 0, start: length })
      length += step.length()
    }
  }

  thickest = min(1.1 + length * 0.011, 2.8)
  for edit limb in limbs { limb.radius = mix(thickest, 0.8, limb.start / length) }
  limbs
}

pub fn Limb.rod(self) -> Rod {
  Rod {
    from: Point.from_mm(Vec3.of(@from, 0)),
    to: Point.from_mm(Vec3.of(@to, 0)),
    radius: (@radius * F32(micrometers_per_mm)).to_int_clamped(0, 10_000),
  }
}

// A box's wall as the rules have it. It's none for a piece of twig.
pub fn Limb.card(self) -> Card? {
  claim (result is not none) == @is_card
  claim if result is some(card) { card.from == @rod().from and card.to == @rod().to }

  rod = @rod()
  if @is_card { Card { from: rod.from, to: rod.to } } else { none }
}

pub fn Limb.length(self) -> F32 { (@to - @from).length() }

pub fn Limb.axis(self) -> Segment { Segment { from: @from, to: @to } }

// The place on its axis that's nearest to another.
pub fn Limb.nearest(self, place: Vec2) -> Vec2 { @axis().nearest(place) }

// How far it is from its surface to a place.
pub fn Limb.gap_to(self, place: Vec2) -> F32 { @axis().distance_to(place) - @radius }

// The unit vector straight out from a place on its axis, on the side that faces `viewer`.
pub fn Limb.side_facing(self, at: Vec2, viewer: Vec2) -> Vec2 {
  side = (@to - @from).normalize()?.perpendicular() else vec2(0, -1)
  if side.dot(viewer - at) < 0 { -side } else { side }
}
