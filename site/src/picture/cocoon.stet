// Lays the far wall, the worm and the near wall over each other.
import graphics { Texture }
import math { tau }
import shading { Rgb, Rgba, Vec2, direction, rgba, smoothstep, tanh, transparent, white }
import ./light { Shot }
import ./silk { Tint, layer_color }

// `sums` is the picture that silk.stet describes. Both pictures have mipmaps, for blurring.
pub data Cocoon { sums: Texture, worm: Texture, shot: Shot, tint: Tint, opened: F32 }

// The color at a place in the window, premultiplied.
pub fn Cocoon.color(self, uv: Vec2) -> Rgba {
  kept = rgba(1, 1 - @opened, 1, 1 - @opened)
  (here, nearby) = (@sums.sample(uv) * kept, @sums.sample(uv, @shot.blur(0.9)) * kept)
  back = layer_color(here.r, here.b, nearby.r, @tint)
  front = layer_color(here.g, here.a, nearby.g, @tint)

  // The thicker the near wall, the more the worm is only a shadow on it.
  body = @blurred_worm(uv, nearby.g * 0.55)
  inside = body + back * (1 - body.a)
  shade = white.mix(@tint.deep * 0.4, body.a * smoothstep(0.15, 1.6, nearby.g) * 0.72)
  (front + inside * (1 - front.a)) * shade.opaque()
}

// It's always blurred by about a pixel, which smooths its outline.
fn Cocoon.blurred_worm(self, uv: Vec2, mm: F32) -> Rgba {
  radius = max(mm, @shot.pixel * 0.62)
  var total = transparent
  for k in 0..6 {
    offset = direction(F32(k) * tau / 6) * radius
    total += @worm.sample(uv + offset / @shot.camera.size, @shot.blur(radius))
  }

  total / 6
}

// The light that the silk throws on a place, from a couple of centimeters around.
pub fn Cocoon.glow(self, uv: Vec2) -> Rgb {
  var total: F32 = 0
  for k in 0..48 {
    radius = ((F32(k) + 0.5) / 48).pow(1.4) * 26
    offset = direction(F32(k) * 2.4) * radius
    there = @sums.sample(uv + offset / @shot.camera.size, @shot.blur(1.5 + radius * 0.4))
    total += tanh((there.r + there.g) / 5) / 48
  }

  @tint.deep * total
}
