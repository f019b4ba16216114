// The mark, which does on the table for the keys what a pointer does for a hand.
import browser
import shading { Vec2, vec2 }
import ../lens { Lens }
import ../studio
import ../viewer
import ./pointing

pub const table_id = "table"

// It keeps to whole millimeters, and is shown only while the table has the focus.
pub var place = Lens {}.center
pub var is_shown = false

// The view may have moved on since the mark was last used.
pub fn show() {
  if not viewer.shows(@place) { @place = viewer.lens.brought_in(viewer.lens.center) }
  @is_shown = true
  Window.focus(table_id)
}

// A support that was begun at the mark goes with it.
pub fn hide() {
  if @is_shown { studio.cancel() }
  @is_shown = false
}

// The view goes along if the Move tool is chosen, or the mark is near the window's edge.
pub fn step(across: F32, down: F32) {
  show()
  goal = @place + vec2(across, down)
  is_carrying = studio.tool == :move and not studio.is_drawing
  shift = goal - if is_carrying { @place } else { viewer.lens.brought_in(goal) }
  if shift != vec2(0, 0) { viewer.shift(shift) }
  @place = viewer.lens.brought_in(goal)
  studio.aim(@place)
}

pub fn zoom(magnify: F32) {
  viewer.zoom(magnify, if is_in_sight() { @place } else { viewer.lens.center })
}

// Nothing is done at a place that can't be seen, so this may only bring the mark back.
pub fn press() {
  if not is_in_sight() { return show() }
  if studio.is_drawing or studio.tool == :worm {
    studio.release(@place)
  } else if studio.tool == :erase {
    pointing.erase()
  } else {
    studio.press(@place)
  }
}

pub fn bend() { studio.drag(@place) }

pub fn is_in_sight() -> Bool { @is_shown and viewer.shows(@place) }

// It's over the controls, so that they never hide it. The lens's span is the window's shorter side.
pub view Mark() {
  if @is_shown {
    offset = (@place - viewer.lens.center) / viewer.lens.span * 100
    <div class="mark" style.translate="{F64(offset.x)}dvmin {F64(offset.y)}dvmin"></div>
  }
}
