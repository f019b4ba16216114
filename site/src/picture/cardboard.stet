// How a box looks from above: the cut edges of its corrugated walls, and its floor.
import shading { Quad, Rgba, Vec2, exp, noise, rgb, sin, smoothstep, vec2 }
import ../support { Limb }
import ./light { Shot, lamplight }

pub fn wall_color(limb: Limb, at: Vec2, shot: Shot) -> Rgba {
  forward = (limb.to - limb.from).normalize_or_zero()
  (along, across) = ((at - limb.from).dot(forward), forward.cross(at - limb.from))
  overhang = (along - limb.length() / 2).abs() - limb.length() / 2
  outside = max(across.abs(), overhang) - limb.radius

  // A wavy sheet of paper is glued between two flat ones.
  flute = (across - sin(along * 1.15) * (limb.radius - 0.4)).abs() / 1.3
  to_paper = min(flute, -outside - 0.14)
  paper = rgb(0.62, 0.4, 0.19) * (0.8 + noise(at * 3) * 0.35)
  hollow = rgb(0.11, 0.055, 0.02) * (0.3 + exp(-to_paper * 2.5))
  (hollow.mix(paper, shot.coverage(to_paper - 0.19)) * lamplight(at)).with_alpha(
    shot.coverage(outside)
  )
}

pub data Floor { apex: Vec2, opposite: Vec2 }

pub fn Floor.quad(self) -> Quad {
  half = (@opposite - @apex) / 2
  Quad { center: @apex + half, across: vec2(half.x, 0), down: vec2(0, half.y) }
}

// The floor is in the walls' shade, and is torn off raggedly on its open sides.
pub fn Floor.color(self, at: Vec2, shot: Shot) -> Rgba {
  (from_walls, from_edges) = ((at - @apex).abs(), (at - @opposite).abs())
  shade = (1 - exp(from_walls.x * -0.1) * 0.6) * (1 - exp(from_walls.y * -0.1) * 0.6)
  fibers = noise(at * vec2(0.9, 3)) * 0.14 + noise(at * 0.12) * 0.2 + sin(at.x * 1.15) * 0.035
  outside = noise(at * 0.22) * 1.6 + noise(at * 1.3) * 0.5 - min(from_edges.x, from_edges.y)
  kraft = rgb(0.036, 0.021, 0.013) * (0.6 + fibers * 2 + smoothstep(-0.9, 0, outside) * 0.9)
  (kraft * lamplight(at) * shade).with_alpha(shot.coverage(outside))
}
