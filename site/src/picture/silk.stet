// How silk looks. Every loop is first added into one picture, which has the amount of silk behind
// the worm and in front of it, and the light that each has caught. Color comes from those sums.
import shading { Rgba, Vec3, exp, mix, rgba, saturate, smoothstep, vec3 }
import ../breed { Tint }
import ./light { toward_lamp }
import ./ribbon { Fiber }

// What one fiber adds to the sums. `center` is that of an oval, and `curve` is 0 for a flat sheet.
pub fn sums_of(fiber: Fiber, center: Vec3, curve: F32) -> Rgba {
  outward = (fiber.at - center).normalize_or_zero()
  in_front = smoothstep(0, 1.5, fiber.at.z)

  // The far wall is seen from inside, so it faces the other way.
  facing = vec3(0, 0, 1).mix(outward * mix(-0.6, 1, smoothstep(-5, 0, fiber.at.z)), curve)
  lit = 0.56 + 0.48 * facing.dot(toward_lamp)

  // A fiber glints when it lies across the light, which is what gives silk its sheen.
  glint = (1 - fiber.heading.dot(vec3(-0.55, -0.75, 0.36)).powi(2)).powi(14)
  light = lit * (0.72 + glint * 1.0)
  rgba(1 - in_front, in_front, (1 - in_front) * light, in_front * light)
}

// One layer of silk, as a premultiplied color. `nearby` is the amount when it's blurred. Thick silk
// would hide its own fibers, so they're brought out by how much the amount differs from that.
pub fn layer_color(amount: F32, light: F32, nearby: F32, tint: Tint) -> Rgba {
  cover = 1 - 1 / (1 + amount * 1.25)
  relief = ((amount + 0.4) / (nearby + 0.4)).clamp(0.3, 2.2).pow(1.1)
  brightness = light / max(amount, 0.001) * mix(1, relief, smoothstep(0.1, 1, nearby))
  depth = (1 - exp(-nearby * 0.7 - 0.3)) * saturate(1.55 - brightness * 0.66)
  (tint.pale.mix(tint.deep, depth) * (brightness * cover * 1.42)).with_alpha(cover)
}

// Silk that has only just been laid is wet, and shines. That lasts for `trail` bends, and a longer
// trail is fainter.
pub fn wet_shine(fiber: Fiber, trail: F32, tint: Tint) -> Rgba {
  freshness = saturate(1 - fiber.behind / trail).powi(2)
  (tint.pale * (freshness * 0.6 / trail.sqrt() / fiber.gauge)).with_alpha(0)
}
