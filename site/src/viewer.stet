// The state of looking: where the lens is, and how the silk is shown.
import math { tau }
import shading { Vec2, vec2 }
import ./bench { bench_at, peg_radius }
import ./breed { Breed }
import ./framing { Controls }
import ./lens { Lens }
import ./player
import ./studio

// A lens stays where it was dragged to, glides back to the whole scene, or follows the worm's head.
// Home is where the scene was when it was asked for, so a click doesn't move the table.
type Aim = held | home(Lens) | head

pub table Showing | label: Str | tip: Str {
  silk            | "Silk"     | "See the cocoon as it is"
  inside          | "Inside"   | "Look through the near half of the wall"
  wall            | "Wall"     | "See how thick the worm finds each patch"
}

const close_up_span: F32 = 32

pub var lens = Lens {}
var aim = Aim.home(Lens {})
pub var showing = Showing.silk
pub var breed = Breed.golden

// How far the near wall has faded out, and the map of the wall has faded in, from 0 to 1.
pub var opened: F32 = 0
pub var mapped: F32 = 0

// How far the supports have faded back for reeling.
pub var faded: F32 = 0

// How far the reel has turned, in radians, and how much silk it had at the last frame.
pub var turned: F32 = 0
var wound = 0

// The room that the controls have taken during this reeling.
var controls: Controls? = none

live home = Aim.home(Lens.on(studio.scene.subject()))
pub live is_close_up = @aim == :head
pub live is_home = @aim == @home or player.is_reeling and @aim is :home(_)

// A scene that was kept from an earlier visit may be anywhere on the table.
task open_on_the_scene {
  @lens = Lens.on(studio.scene.subject())
  go_home()
}

pub fn toggle_close_up() {
  @aim = if @aim == :head { @home } else { :head }
}

pub fn show(chosen: Showing) { @showing = chosen }
pub fn choose_breed(chosen: Breed) { @breed = chosen }
pub fn go_home() { @aim = @home }

// Starting to reel, or putting the cocoon back, brings it into view.
pub fn toggle_reeling() {
  if not player.toggle_reeling() { return }
  @controls = none
  if not @is_close_up { go_home() }
}

// While a cocoon is reeled, home has the reel and the heap in it too.
pub fn frame_reeling(cocoon: Vec2, measured: Controls) {
  taken = measured.joined(@controls else measured)
  @controls = taken
  if @aim is :home(_) { @aim = :home(taken.lens_on(bench_at(cocoon))) }
}

// The view doesn't go after a cocoon that an erasing has moved.
pub fn stay() {
  if @aim is :home(_) { @aim = :held }
}

pub fn drag(from: Vec2, to: Vec2, magnify: F32, window: Vec2) {
  @lens = @lens.dragged(from, to, magnify, window, studio.scene.subject())
  @aim = :held
}

// These two go by millimeters, as a drag would in a window with one pixel to each.
pub fn shift(by: Vec2) { drag(by, vec2(0, 0), 1, vec2(@lens.span, @lens.span)) }

pub fn zoom(magnify: F32, around: Vec2) {
  window = vec2(@lens.span, @lens.span)
  point = around - @lens.center + window / 2
  drag(point, point, magnify, window)
}

pub fn fade(seconds: F32) {
  @opened = (@opened + seconds * (if @showing == :inside { 3 } else { -3 })).clamp(0, 1)
  @mapped = (@mapped + seconds * (if @showing == :wall { 3 } else { -3 })).clamp(0, 1)
  @faded = (@faded + seconds * (if player.tally is none { -3 } else { 3 })).clamp(0, 1)
}

// The reel turns as it takes up silk, but never so fast that its arms would seem to go backward.
pub fn turn_reel(seconds: F32) {
  (reeled, most) = (player.tally?.reeled else 0, min(seconds * 9, 0.4))
  @turned = (@turned + (F32(reeled - @wound) / 1000 / peg_radius).clamp(-most, most)).floor_mod(tau)
  @wound = reeled
}

// Moves the lens on by one frame. `head` is none if there's no worm to follow.
pub fn glide(head: Vec2?, seconds: F32) {
  goal = match @aim {
    :held => return
    :home(whole) => whole
    :head =>
      head.map(center => Lens { center, span: close_up_span }) else Lens.on(studio.scene.subject())
  }

  // It lags well behind a head, so that the swings show as the head's and not the table's.
  lag: F32 = if @aim == :head { 0.9 } else { 0.25 }
  @lens = @lens.toward(goal, 1 - (-seconds / lag).exp())
}
