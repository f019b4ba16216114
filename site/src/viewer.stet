// Where the lens is, and where it's heading.
import shading { Vec2, vec2 }
import ./framing { Controls }
import ./home
import ./lens { Lens }
import ./player
import ./studio

// A lens stays where it was dragged to, glides back to the whole scene, or follows the worm's head.
// It's parked where home was once work on the scene begins, so a click doesn't move the table.
type Aim = held | home | parked(Lens) | head

const close_up_span: F32 = 32

pub var lens = Lens {}
var aim = Aim.home

pub live is_close_up = @aim == :head

// Whether it's at home or on its way there, and would go after home if that moved.
pub live is_homing = @aim == :home

// Whether Whole scene would change nothing.
pub live is_home =
  @is_homing or @aim is :parked(view) and view == home.lens and not home.is_undecided

// A scene that was kept from an earlier visit may be anywhere on the table.
task open_on_the_scene { @lens = home.usual }

pub fn toggle_close_up() {
  if @aim == :head { go_home() } else { @aim = :head }
}

pub fn go_home() {
  @aim = :home
  home.measure_afresh()
}

// Starting to reel, or putting the cocoon back, brings it into view.
pub fn toggle_reeling() {
  if player.toggle_reeling() and not @is_close_up { go_home() }
}

// Takes note of where the controls are. A view that's at home fits a new window at once.
pub fn fit(take measured: Controls) {
  is_refitted = @is_home and home.window != measured.window
  home.note(measured)
  if is_refitted {
    @aim = :home
    @lens = home.lens
  }
}

// Whether a place is in the window, which is taken to be square until it has been measured.
pub fn shows(place: Vec2) -> Bool { @lens.shows(place, home.window else vec2(1, 1)) }

// Call this before the scene is changed, so that the view doesn't go after it.
pub fn park() {
  if @aim == :home { @aim = :parked(home.lens) }
}

// A reeling that Undo or Redo brings back is brought into view, unless the view has been moved.
pub fn unpark() {
  if @aim is :parked(_) { go_home() }
}

pub fn drag(from: Vec2, to: Vec2, magnify: F32, window: Vec2) {
  hold(@lens.dragged(from, to, magnify, window, studio.scene.subject()))
}

pub fn shift(by: Vec2) { hold(@lens.shifted(by, studio.scene.subject())) }

pub fn zoom(magnify: F32, pivot: Vec2) {
  hold(@lens.zoomed(magnify, pivot, studio.scene.subject()))
}

fn hold(moved: Lens) {
  @lens = moved
  @aim = :held
}

// Moves the lens on by one frame. `head` is none if there's no worm to follow.
pub fn glide(head: Vec2?, seconds: F32) {
  goal = match @aim {
    :held => return
    :home if not home.is_measured => return
    :home => home.lens
    :parked(whole) => whole
    :head => head.map(center => Lens { center, span: close_up_span }) else home.usual
  }

  // It lags well behind a head, so that the swings show as the head's and not the table's.
  lag: F32 = if @aim == :head { 0.9 } else { 0.25 }
  @lens = @lens.toward(goal, 1 - (-seconds / lag).exp())
}
