// How a twig looks, with its buds and the leaves at its tip. Those are only for show.
import shading {
  Quad, Rgba, Vec2, direction, noise, random, rgb, saturate, sin, smoothstep, vec2, vec3,
}
import ../support { Limb }
import ./light { Shot, gloss, lamplight, matte, rounded }

pub fn bark_color(limb: Limb, at: Vec2, shot: Shot) -> Rgba {
  forward = (limb.to - limb.from).normalize_or_zero()
  along = limb.start + (at - limb.from).dot(forward)
  across = forward.cross(at - limb.from) / limb.radius
  knobs = noise(vec2(along * 0.35, across.sign() * 3)) * 0.22
  outside = (at - limb.nearest(at)).length() - limb.radius * (0.92 + knobs)

  // The shading ignores the limb's round ends, so that no joint shows between it and the next.
  grain =
    noise(vec2(along * 0.22, across * 4.5)) * 0.6 + noise(vec2(along * 1.1, across * 11)) * 0.4
  pores = smoothstep(0.82, 1, noise(vec2(along * 1.9, across * 5).rotate(direction(0.5))))
  lichen = smoothstep(0.62, 0.8, noise(at * 0.13) * 0.7 + noise(at * 1.3) * 0.3)
  wood = rgb(0.07, 0.032, 0.016)
    .mix(rgb(0.3, 0.17, 0.085), grain)
    .mix(rgb(0.24, 0.27, 0.17), lichen * 0.7)
    .mix(rgb(0.5, 0.38, 0.24), pores * 0.7)
  normal = rounded(forward.perpendicular() * ((across + (grain - 0.5) * 0.4).clamp(-1, 1) * 0.95))
  ((wood * matte(normal) + rgb(0.05, 0.045, 0.04) * gloss(normal)) * lamplight(at)).with_alpha(
    shot.coverage(outside)
  )
}

// A leaf reaches from `base` across `span`. A bud is just a tiny one.
pub data Leaf { base: Vec2, span: Vec2 }

// Buds alternate along a twig, and a twig that's long enough ends in a pair of leaves.
pub fn leaves_on(twig: [Limb]) -> List<Leaf> {
  var leaves = List<Leaf>(), next_bud: F32 = 9, side: F32 = 1
  for limb in twig {
    if limb.start < next_bud { continue }
    forward = (limb.to - limb.from).normalize_or_zero()
    base = limb.from + forward.perpendicular() * (side * limb.radius * 0.5)
    leaves.push(Leaf { base, span: forward.rotate(direction(side * 0.6)) * (2.4 + limb.radius) })
    next_bud += 11 + random(leaves.size + twig.size) * 9
    side = -side
  }

  if twig.last() is some(tip) and tip.start > 30 {
    forward = (tip.to - tip.from).normalize_or_zero()
    leaves.push(Leaf { base: tip.to, span: forward.rotate(direction(side * -0.95)) * 14 })
    leaves.push(Leaf { base: tip.to, span: forward.rotate(direction(side * 0.25)) * 25 })
  }

  leaves
}

pub fn Leaf.quad(self) -> Quad {
  Quad { center: @base + @span * 0.5, across: @span * 0.5, down: @span.perpendicular() * 0.4 }
}

// A mulberry leaf is broad near its stalk, toothed along its edge, and drawn out to a point.
pub fn Leaf.color(self, uv: Vec2, at: Vec2, shot: Shot) -> Rgba {
  size = @span.length()
  grown = smoothstep(6, 12, size)
  across = (uv.y - 0.5) * 0.8 + sin(uv.x * 3.14) * 0.03 * grown
  blade = saturate((uv.x - 0.12 * grown) / (1 - 0.12 * grown))
  slant = blade - across.abs() * 0.9
  teeth = 1 + grown * 0.07 * (slant * 17).floor_mod(1)
  width = blade.sqrt() * (1 - blade) * (1.2 - blade * 0.5) * (0.55 + grown * 0.2) * teeth
  outside = (across.abs() - max(width, 0.014 * (1 - uv.x))) * size

  ribs = sin(slant * 20).abs()
  vein = max(smoothstep(0.016, 0.004, across.abs()), smoothstep(0.2, 0, ribs) * 0.6) * grown
  green = rgb(0.03, 0.085, 0.022).mix(rgb(0.085, 0.16, 0.03), noise(at * 0.3) * 0.6 + ribs * 0.3)
  color = rgb(0.27, 0.2, 0.05).mix(green, grown).mix(rgb(0.2, 0.27, 0.08), vein * 0.8)
  tilt = @span.perpendicular() / size * (across.sign() * 0.2 + across * (3 - grown * 2.2))
  normal = vec3(tilt.x, tilt.y, 1).normalize_or_zero()
  (color * matte(normal) * lamplight(at)).with_alpha(shot.coverage(outside))
}
