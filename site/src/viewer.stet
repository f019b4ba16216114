// Where the lens is, and where it's heading.
import shading { Vec2, vec2 }
import ./bench { bench_at }
import ./framing { Controls }
import ./lens { Lens }
import ./outline { Outline }
import ./player
import ./rules/thread { supply }
import ./scene { Scene }
import ./studio
import ./world { World }

// A lens stays where it was dragged to, glides back to the whole scene, or follows the worm's head.
// It's parked where home was once work on the scene begins, so a click doesn't move the table.
type Aim = held | home | parked(Lens) | head

const close_up_span: F32 = 32

pub var lens = Lens {}
var aim = Aim.home

// Where the controls were at the last frame, and all the room that they've taken since home was
// last asked for.
var controls: Controls? = none
var taken: Controls? = none

// A scene whose work has been spun out of sight, and the outline that it came out with.
var tried: (Scene, Outline)? = none

live outline = Outline.foreseen(studio.scene)
live usual = Lens.on(studio.scene.subject())
live around = @taken else @controls

// Whether the usual view shows all of the worm's work. It's none while that's too close to call.
live is_usual_enough = if @around is some(around) and @outline is some(foreseen) {
  work = if @tried is some((scene, spun)) and scene == studio.scene { spun } else { foreseen }
  if player.is_reeling { false } else { work.is_shown_by(@usual, around) }
} else {
  true
}

// Home has the worm's work in view. While a cocoon is reeled, it has the reel and the heap too.
live home = if @is_usual_enough == false and @around is some(around) and @outline is some(work) {
  around.lens_on(if player.is_reeling { bench_at(work.center) } else { work.bounds() })
} else {
  @usual
}

pub live is_close_up = @aim == :head

pub live is_home =
  @aim == :home or @aim is :parked(view) and view == @home and @is_usual_enough is not none

task settle_close_call {
  run while @aim == :home and @is_usual_enough is none
  restart on studio.scene

  var world = World.of(studio.scene) else return
  while not world.is_finished() {
    _ = await Window.next_frame()
    world.show(supply)
  }

  @tried = (studio.scene, Outline.of(world.worm))
}

// A scene that was kept from an earlier visit may be anywhere on the table.
task open_on_the_scene { @lens = @usual }

pub fn toggle_close_up() {
  if @aim == :head { go_home() } else { @aim = :head }
}

pub fn go_home() {
  @aim = :home
  @taken = none
}

// Starting to reel, or putting the cocoon back, brings it into view.
pub fn toggle_reeling() {
  if player.toggle_reeling() and not @is_close_up { go_home() }
}

// Takes note of where the controls are. A view that's at home fits a new window at once.
pub fn fit(take measured: Controls) {
  is_refitted = @is_home and @controls?.window != measured.window
  @taken = measured.joined(@taken else measured)
  @controls = measured
  if is_refitted {
    @aim = :home
    @lens = @home
  }
}

// Whether a place is in the window, which is taken to be square until it has been measured.
pub fn shows(place: Vec2) -> Bool { @lens.shows(place, @controls?.window else vec2(1, 1)) }

// Call this before the scene is changed, so that the view doesn't go after it.
pub fn park() {
  if @aim == :home { @aim = :parked(@home) }
}

// A reeling that Undo or Redo brings back is brought into view, unless the view has been moved.
pub fn unpark() {
  if @aim is :parked(_) { go_home() }
}

pub fn drag(from: Vec2, to: Vec2, magnify: F32, window: Vec2) {
  hold(@lens.dragged(from, to, magnify, window, studio.scene.subject()))
}

pub fn shift(by: Vec2) { hold(@lens.shifted(by, studio.scene.subject())) }

pub fn zoom(magnify: F32, pivot: Vec2) {
  hold(@lens.zoomed(magnify, pivot, studio.scene.subject()))
}

fn hold(moved: Lens) {
  @lens = moved
  @aim = :held
}

// Moves the lens on by one frame. `head` is none if there's no worm to follow.
pub fn glide(head: Vec2?, seconds: F32) {
  goal = match @aim {
    :held => return
    :home if @taken is none => return
    :home => @home
    :parked(whole) => whole
    :head => head.map(center => Lens { center, span: close_up_span }) else @usual
  }

  // It lags well behind a head, so that the swings show as the head's and not the table's.
  lag: F32 = if @aim == :head { 0.9 } else { 0.25 }
  @lens = @lens.toward(goal, 1 - (-seconds / lag).exp())
}
