// How the reel looks, seen along its axle: six wooden arms, and a skein of silk around their pegs.
import gpu
import graphics { RenderPass }
import math { tau }
import shading { Quad, Rgba, Vec2, Vec3, black, direction, noise, rgb, smoothstep, vec2 }
import ../bench { arm_length, peg_radius }
import ../breed { Tint }
import ./light { Shot, gloss, matte, rounded, shadow_fall }

const sixth: F32 = F32(tau / 6)

// `turned` is in radians, and `skein` is how thick the silk on it is.
pub data Reel { center: Vec2, turned: F32, skein: F32 }

// The place where a strand that comes from `source` meets the skein.
pub fn Reel.meeting(self, source: Vec2) -> Vec2 {
  outward = -(@center - source).normalize_or_zero().perpendicular()
  @center + @arm_nearest(outward) * peg_radius + outward * @skein
}

// The direction of the arm that's nearest to another direction.
fn Reel.arm_nearest(self, toward: Vec2) -> Vec2 {
  direction(((toward.y.atan2(toward.x) - @turned) / sixth).round() * sixth + @turned)
}

pub fn Reel.draw(self, edit pass: RenderPass, shot: Shot, tint: Tint) {
  pass.draw_quads(
    gpu.Buffer.of([self]),
    :premultiplied,
    reel => Quad.square(reel.center, arm_length + 4),
    (pixel, reel) => reel.color(pixel.position_2d() - reel.center, shot, tint),
  )
}

// These all take a place as seen from the axle.
fn Reel.color(self, at: Vec2, shot: Shot, tint: Tint) -> Rgba {
  shaded = at - shadow_fall * 2.2
  under = min(@off_wood(shaded).length() - 0.7, @outside_skein(shaded))
  shadow = black.with_alpha(smoothstep(1.6, -0.8, under) * 0.6)
  (wood, silk) = (@wood_color(at, shot), @silk_color(at, shot, tint))
  wood + (silk + shadow * (1 - silk.a)) * (1 - wood.a)
}

// The way to a place from the middle line of the nearest arm.
fn Reel.off_wood(self, at: Vec2) -> Vec2 {
  arm = @arm_nearest(at)
  at - arm * min(at.dot(arm), arm_length - 0.6)
}

fn Reel.wood_color(self, at: Vec2, shot: Shot) -> Rgba {
  (arm, hub_radius) = (@arm_nearest(at), F32(2.1))
  is_hub = at.length() < hub_radius + shot.pixel
  off_arm = @off_wood(at)
  normal = rounded(if is_hub { at / hub_radius * 0.8 } else { off_arm / 0.6 * 0.9 })
  grain = noise(vec2(at.dot(arm) * 0.5, arm.cross(at) * 7))
  wood = rgb(0.2, 0.085, 0.03)
    .mix(rgb(0.42, 0.22, 0.085), grain)
    .mix(rgb(0.03, 0.03, 0.035), shot.coverage(at.length() - 0.7))
  outside = min(off_arm.length() - 0.6, at.length() - hub_radius)
  (wood * matte(normal) + rgb(0.1, 0.09, 0.07) * gloss(normal)).opaque() * shot.coverage(outside)
}

// How far a place is outside the hexagon that the pegs make, and how far it's along that side.
fn Reel.on_side(self, at: Vec2) -> Vec2 {
  facing = Reel { ..self, turned: @turned + sixth / 2 }.arm_nearest(at)
  (out, along) = (at.dot(facing) - peg_radius * 0.866, facing.cross(at))
  vec2(if out < 0 { out } else { vec2(out, max(along.abs() - peg_radius / 2, 0)).length() }, along)
}

// An empty reel has no skein at all, and the first turn of silk is thick enough to be seen.
fn Reel.outside_skein(self, at: Vec2) -> F32 {
  if @skein == 0 { return arm_length }
  (@on_side(at).x - @skein / 2).abs() - @skein / 2 - 0.06
}

fn Reel.silk_color(self, at: Vec2, shot: Shot, tint: Tint) -> Rgba {
  (out, turning) = (@on_side(at).x, at.rotate(direction(-@turned)))
  wander = noise(turning * 0.3) * 1.5
  fine = noise(vec2(out * 6.5 + wander * 2, noise(turning * 0.6) * 3)) - 0.5
  fibers = 0.3 + noise(vec2(out * 2.5 + wander, 0.5)) * 0.4 + fine * shot.detail(0.45) * 0.9
  normal = rounded(at.normalize_or_zero() * ((out / max(@skein, 0.5) * 2 - 1) * 0.7))

  // Wound silk shines where it lies across the light.
  sheen = at.normalize_or_zero().dot(vec2(0.59, 0.81)).powi(16)
  silk = tint.deep.mix(tint.pale, fibers * 0.35 + sheen * 0.5)
    * ((0.3 + matte(normal) * 0.8) * (0.65 + fibers * 0.7 + sheen * 0.4))
  silk.opaque() * shot.coverage(@outside_skein(at))
}
