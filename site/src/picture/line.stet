// A thread that's off the cocoon, drawn as one line.
import graphics { RenderPass }
import shading { Rgba, Vec2, saturate }
import ./light { Shot }

// Draws a line through `place(0)`, `place(1)` and so on, as far as `length`, which needn't be
// whole. `gauge` is its width in millimeters, and `color` is premultiplied.
pub inline fn draw_line(
  edit pass: RenderPass,
  shot: Shot,
  length: F32,
  gauge: F32,
  place: pure fn(F32) -> Vec2,
  color: pure fn(F32) -> Rgba,
) {
  half_width = max(shot.pixel, gauge)
  pass.draw(
    :triangle_strip,
    2 * length.ceil().to_int_clamped(1, 100_000) + 2,
    1,
    :premultiplied,
    (corner, _) => {
      along = min(F32(corner / 2), length)
      side: F32 = if corner % 2 == 0 { -1 } else { 1 }
      heading = (place(along + 0.3) - place(along - 0.3)).normalize_or_zero()
      edge = Edge { color: color(along) * (gauge / half_width), side }
      (shot.camera.project(place(along) + heading.perpendicular() * (side * half_width)), edge)
    },
    (_, edge, _) => edge.color * saturate(1 - edge.side.abs()),
  )
}

// What's blended across a ribbon. `side` runs from -1 at one edge to 1 at the other.
pub data Edge { color: Rgba, side: F32 }
