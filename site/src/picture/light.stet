// The lamp that lights everything on the table, and what each shader knows about the frame.
import shading { Camera2d, Rgb, Vec2, Vec3, exp, rgb, saturate, vec2, vec3 }

// The lamp is above the table, toward the top left.
pub const toward_lamp: Vec3 = vec3(-0.42, -0.58, 0.7)

// How far a shadow falls from a thing that's 1 mm above the cloth.
pub const shadow_fall: Vec2 = vec2(0.5, 0.7)

// `pixel` is the width of one pixel, in millimeters.
pub data Shot { camera: Camera2d, pixel: F32 }

// How much of a pixel a shape covers, given how far outside the shape its center is.
pub fn Shot.coverage(self, outside: F32) -> F32 { saturate(0.5 - outside / @pixel) }

// Fades from 1 to 0 as details of this size become too fine to draw.
pub fn Shot.detail(self, size: F32) -> F32 { saturate(size / @pixel * 0.5 - 0.8) }

// The mipmap of a full-sized picture whose pixels are this many millimeters wide.
pub fn Shot.blur(self, size: F32) -> F32 { max((size / @pixel).log2(), 0) }

// The lamp makes a warm pool in the middle of the table, which fades to a cool dusk.
pub fn lamplight(at: Vec2) -> Rgb {
  pool = exp(-((at + vec2(6, 6)) / vec2(88, 68)).length_squared())
  rgb(0.17, 0.19, 0.26) + rgb(1.0, 0.9, 0.72) * pool
}

// How brightly a matte surface that faces this way is lit.
pub fn matte(normal: Vec3) -> F32 { 0.16 + 0.95 * saturate(normal.dot(toward_lamp)) }

// The highlight on a shiny one.
pub fn gloss(normal: Vec3) -> F32 {
  saturate(normal.dot((toward_lamp + vec3(0, 0, 1)).normalize_or_zero())).powi(24)
}

// The normal of a round thing, at `offset` from its axis or its center, in radii.
pub fn rounded(offset: Vec2) -> Vec3 { Vec3.of(offset, max(1 - offset.length_squared(), 0).sqrt()) }
