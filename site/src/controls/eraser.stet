// What the Erase tool is over. A click and Enter both take `target`, which is what's highlighted.
import shading { Vec2 }
import ../erasing { target_at }
import ../studio
import ../viewer
import ./mark

// It's in pixels, since the view can move under a pointer that's still.
data Pointer { point: Vec2, window: Vec2 }

var pointer: Pointer? = none

live place = if studio.tool != :erase or studio.is_drawing {
  none
} else if mark.is_shown {
  if mark.is_in_sight() { mark.place } else { none }
} else {
  @pointer.map(over => viewer.lens.place_at(over.point, over.window))
}

pub live target = if @place is some(at) { target_at(studio.scene.supports, at) } else { none }

pub fn point_at(point: Vec2, window: Vec2) { @pointer = Pointer { point, window } }

// The pointer has left the table, or is dragging.
pub fn lift() { @pointer = none }

pub fn erase() {
  if @target is some(support) { studio.erase(support) }
}
