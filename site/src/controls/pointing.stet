// The place that the pointer or the mark is over now, and what the chosen tool would do there.
import shading { Vec2 }
import ../erasing { target_at }
import ../studio
import ../support { limbs_of }
import ../viewer
import ../worm/survey { Prospect }
import ./mark

// It's in pixels, since the view can move under a pointer that's still.
pub data Pointer { point: Vec2, window: Vec2, is_dragging: Bool }

var pointer: Pointer? = none

live place = if studio.is_drawing {
  none
} else if mark.is_shown {
  if mark.is_in_sight() { mark.place } else { none }
} else {
  @pointer.map(over => viewer.lens.place_at(over.point, over.window))
}

// The support that's highlighted, which is what a click and Enter both erase.
pub live target = if studio.tool == :erase
    and @pointer?.is_dragging != true
    and @place is some(at) {
  target_at(studio.scene.supports, at)
} else {
  none
}

// What a worm would make of the place.
pub live prospect = if studio.tool == :worm and @place is some(at) {
  Prospect.at(limbs_of(studio.scene.supports), at)
} else {
  none
}

pub fn follow(take moved: Pointer) { @pointer = moved }

// The pointer has left the table, or is part of a pinch.
pub fn lift() { @pointer = none }

pub fn fit(window: Vec2) {
  if @pointer is some(over) and over.window != window { @pointer = Pointer { ..over, window } }
}

pub fn erase() {
  if @target is some(support) { studio.erase(support) }
}
