// How the waste looks: one loose tangle, which spreads as more is dropped on it.
import graphics { RenderPass }
import math { tau }
import shading { Vec2, Vec3, direction, fract, random }
import ../bench { heap_radius }
import ../breed { Tint }
import ./curve { curve_through }
import ./light { Shot }
import ./line { draw_line }

// The tangle has one kink for this many micrometers of waste, and each is drawn in a few pieces.
const waste_per_kink: F32 = 120_000
const pieces: F32 = 6

pub data Heap { center: Vec2, waste: F32 }

// The place where the latest of the waste has fallen.
pub fn Heap.top(self) -> Vec2 { @center + tangle(@waste / waste_per_kink) }

pub fn Heap.draw(self, edit pass: RenderPass, shot: Shot, tint: Tint) {
  (center, length) = (@center, @waste / waste_per_kink * pieces)
  draw_line(
    edit pass,
    shot,
    length,
    0.085,
    along => center + tangle(along / pieces),
    along => {
      // What fell first is in the shade of the rest.
      light = 0.9 - min((length - along) / 5000, 0.5)
      (tint.pale.mix(tint.deep, random((along / 20).to_int_clamped()) * 0.7) * light).opaque()
        * 0.85
    },
  )
}

fn tangle(kinks: F32) -> Vec2 {
  k = max(kinks, 0).to_int_clamped(0, 100_000)
  curve_through(kink(k), kink(k + 1), kink(k + 2), kink(k + 3), kinks - F32(k)).0.xy()
}

// A few kinks in a row make a curl at one place on the heap.
fn kink(k: Int) -> Vec3 {
  spread = heap_radius(F32(k) * waste_per_kink) - 2.4
  curl = direction(random(k / 5 * 2) * tau) * (random(k / 5 * 2 + 1).sqrt() * spread)
  Vec3.of(curl + direction(F32(k % 1000) * 1.7 + random(k) * 1.2) * (0.7 + random(-k) * 1.5), 0)
}
