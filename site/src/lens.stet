// Which part of the table the window shows.
import shading { Camera2d, Vec2, vec2 }

// `span` is how many millimeters fit across the window's shorter side.
pub data Lens { center: Vec2 = vec2(0, 3), span: F32 = 80 }

// `window` is the window's size, in any unit.
pub fn Lens.camera(self, window: Vec2) -> Camera2d {
  size = window * (@span / max(min(window.x, window.y), 1))
  Camera2d { top_left: @center - size / 2, size }
}

// The place under a point of the window. A drag can go far outside that, so it's kept on the table.
pub fn Lens.place_at(self, point: Vec2, window: Vec2) -> Vec2 {
  place = @center + (point - window / 2) * (@span / max(min(window.x, window.y), 1))
  place.map(coordinate => coordinate.clamp(-400, 400))
}

expect Lens { center: vec2(10, 0), span: 50 }.place_at(vec2(0, 100), vec2(200, 100))
  == vec2(-40, 25)

test "the span fits the window's shorter side" {
  lens = Lens { center: vec2(10, 0), span: 50 }
  expect lens.camera(vec2(200, 100)) == Camera2d { top_left: vec2(-40, -25), size: vec2(100, 50) }
  expect lens.camera(vec2(100, 200)) == Camera2d { top_left: vec2(-15, -50), size: vec2(50, 100) }
}
