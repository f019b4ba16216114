// Lays the far wall, the worm and the near wall over each other.
import graphics { Texture }
import math { tau }
import shading { Rgb, Rgba, Vec2, Vec3, direction, rgba, smoothstep, tanh, transparent }
import ../breed { Tint }
import ./light { Shot, shadow_fall }
import ./silk { layer_color }

// `sums` is the picture that silk.stet describes. Both pictures have mipmaps, for blurring.
pub data Cocoon { sums: Texture, worm: Texture, shot: Shot, tint: Tint, opened: F32 }

// The color at a place in the window, premultiplied.
pub fn Cocoon.color(self, uv: Vec2) -> Rgba {
  kept = rgba(1, 1 - @opened, 1, 1 - @opened)
  (here, nearby) = (@sums.sample(uv) * kept, @sums.sample(uv, @shot.blur(0.9)) * kept)
  back = layer_color(here.r, here.b, nearby.r, @tint)
  front = layer_color(here.g, here.a, nearby.g, @tint)

  // The thicker the near wall, the more the worm is only a shadow on it.
  clearness = 1 - smoothstep(0.45, 1.45, nearby.g) * 0.7
  body = @blurred_worm(uv, nearby.g * 0.75) * clearness
  shadow = @blurred_worm(uv - shadow_fall * 2 / @shot.camera.size, 1.1).a * clearness
  inside = body + back * @shade(shadow * 0.8) * (1 - body.a)
  (front + inside * (1 - front.a)) * @shade(body.a * smoothstep(0.15, 1.6, nearby.g) * 0.85)
}

// A shadow on silk deepens its color, as well as darkening it.
fn Cocoon.shade(self, depth: F32) -> Rgba {
  (@tint.deep * 0.42).map(share => (share + 0.02).pow(depth)).opaque()
}

// How much of the worm is in front of a place on the thread.
pub fn Cocoon.hides(self, at: Vec3) -> F32 {
  @worm.sample((at.xy() - @shot.camera.top_left) / @shot.camera.size).a * smoothstep(3, 0, at.z)
}

// It's always blurred by about a pixel, which smooths its outline.
fn Cocoon.blurred_worm(self, uv: Vec2, mm: F32) -> Rgba {
  // Most of the window is nowhere near the worm, and one look is enough there.
  if @worm.sample(uv, @shot.blur(6)).a == 0 { return transparent }
  radius = max(mm, @shot.pixel * 0.62)
  var total = transparent
  for k in 0..6 {
    offset = direction(F32(k) * tau / 6) * radius
    total += @worm.sample(uv + offset / @shot.camera.size, @shot.blur(radius))
  }

  total / 6
}

// The light that the silk throws on a place, from a couple of centimeters around.
pub fn Cocoon.glow(self, uv: Vec2) -> Rgb {
  var total: F32 = 0
  for k in 0..48 {
    radius = ((F32(k) + 0.5) / 48).pow(1.4) * 26
    offset = direction(F32(k) * 2.4) * radius
    there = @sums.sample(uv + offset / @shot.camera.size, @shot.blur(1.5 + radius * 0.4))
    total += tanh((there.r + there.g) / 5) / 48
  }

  @tint.deep * total
}
