// The table is covered with a plain weave, unevenly dyed with indigo.
import math { pi }
import shading { Rgb, Vec2, noise, rgb, sin, vec2 }
import ./light { Shot, lamplight }

const yarn_width: F32 = 0.62

pub fn cloth_color(at: Vec2, shot: Shot) -> Rgb {
  dye = noise(at * vec2(0.03, 0.05)) * 0.6 + noise(at * vec2(0.02, 0.4)) * 0.4
  indigo = rgb(0.004, 0.009, 0.03).mix(rgb(0.009, 0.02, 0.056), dye)

  // Each yarn is thicker in some places than in others, and goes over and under its neighbors.
  yarn = at / yarn_width
  slubs = noise(yarn * vec2(1, 0.07)) + noise(yarn * vec2(0.06, 1)) - 1
  weave = sin(yarn.x * pi) * sin(yarn.y * pi)
  indigo * lamplight(at) * (1 + slubs * 0.3 * shot.detail(1.1) + weave * 0.2 * shot.detail(0.5))
}
