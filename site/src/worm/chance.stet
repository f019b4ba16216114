// Random numbers in the form that the worm's plans use.
import random { Rng }
import shading { mix }

pub fn between(edit rng: Rng, low: F32, high: F32) -> F32 { mix(low, high, F32(rng.float())) }

pub fn either_sign(edit rng: Rng) -> F32 {
  if rng.chance(0.5) { 1 } else { -1 }
}
