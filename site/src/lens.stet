// Which part of the table the window shows. A `window` is its size, and a `point` is a place in it,
// both in pixels.
import shading { Camera2d, Vec2, mix, vec2 }

const closest: F32 = 12
const widest: F32 = 180

// How far the window's center may stray beyond the middle of the table, or the scene's subject.
const range: F32 = 120

// `span` is how many millimeters fit across the window's shorter side.
pub data Lens { center: Vec2 = vec2(0, 3), span: F32 = 80 }

// The view to come back to, for a scene whose subject is at this place. It's the middle of the
// table, under the lamp, if that's near enough.
pub fn Lens.on(subject: Vec2) -> Lens {
  usual = Lens {}
  if (subject - usual.center).length() < 10 { usual } else { Lens { center: subject } }
}

fn Lens.mm_per_pixel(self, window: Vec2) -> F32 { @span / max(min(window.x, window.y), 1) }

pub fn Lens.camera(self, window: Vec2) -> Camera2d {
  size = window * @mm_per_pixel(window)
  Camera2d { top_left: @center - size / 2, size }
}

// The place under a point. A drag can go far outside the window, so it's kept on the table.
pub fn Lens.place_at(self, point: Vec2, window: Vec2) -> Vec2 {
  on_table(@center + (point - window / 2) * @mm_per_pixel(window))
}

fn on_table(place: Vec2) -> Vec2 { place.map(side => side.clamp(-400, 400)) }

pub fn Lens.shows(self, place: Vec2, window: Vec2) -> Bool {
  (offset, half) = ((place - @center).abs(), window * @mm_per_pixel(window) / 2)
  offset.x < half.x and offset.y < half.y
}

// The nearest place in whole millimeters that's well inside the window.
pub fn Lens.brought_in(self, place: Vec2) -> Vec2 {
  offset = (place - @center).map(side => side.clamp(@span * -0.42, @span * 0.42))
  on_table((@center + offset).map(side => side.round()))
}

// Magnifies the picture, and moves it so that what was under `from` comes to be under `to`.
pub fn Lens.dragged(self, from: Vec2, to: Vec2, magnify: F32, window: Vec2, subject: Vec2) -> Lens {
  closer = @magnified(magnify)
  shift =
    (from - window / 2) * @mm_per_pixel(window) - (to - window / 2) * closer.mm_per_pixel(window)
  closer.moved(shift, subject)
}

// Magnifies the picture around a place on the table, which stays where it is in the window.
pub fn Lens.zoomed(self, magnify: F32, pivot: Vec2, subject: Vec2) -> Lens {
  (closer, offset) = (@magnified(magnify), pivot - @center)
  closer.moved(offset - offset * (closer.span / @span), subject)
}

// Moves over the table by some millimeters. A lens that was fitted to a tiny room may be wider than
// the widest, and then it closes in too, toward its top left.
pub fn Lens.shifted(self, by: Vec2, subject: Vec2) -> Lens {
  closer = @magnified(1)
  closer.moved(by + (closer.span - @span) / 2, subject)
}

fn Lens.magnified(self, magnify: F32) -> Lens {
  Lens { ..self, span: (@span / magnify).clamp(closest, widest) }
}

fn Lens.moved(self, by: Vec2, subject: Vec2) -> Lens {
  Lens {
    ..self,
    center: vec2(in_range(@center.x, by.x, subject.x), in_range(@center.y, by.y, subject.y)),
  }
}

// A lens that's already out of range, because the subject has moved, isn't snatched back.
fn in_range(from: F32, shift: F32, subject: F32) -> F32 {
  (from + shift).clamp(min(min(subject, 0) - range, from), max(max(subject, 0) + range, from))
}

// Goes a share of the way to another lens, and all the way once it's very near.
pub fn Lens.toward(self, goal: Lens, share: F32) -> Lens {
  if (@center - goal.center).length() + (@span - goal.span).abs() < 0.03 { return goal }
  Lens { center: @center.mix(goal.center, share), span: mix(@span, goal.span, share) }
}
