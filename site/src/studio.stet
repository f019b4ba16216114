// The state of setting out a scene. Any change to the scene has the worm begin again, except
// erasing a support that no silk is fastened to.
import shading { Vec2 }
import storage
import extra/undo
import ./erasing { is_fastened, without }
import ./kept { Kept }
import ./player
import ./rules/thread { Silk }
import ./scene { Example, Scene }
import ./stroke { Stroke }
import ./viewer
import ./world { World }

pub table Tool | label: Str | hint: Str {
  twig         | "Twig"     | "Drag to draw a twig, and click to put the silkworm down."
  corner       | "Box"      | "Drag outward from where the box's corner should be."
  erase        | "Erase"    | "Click a twig or a box's wall to erase it."
  worm         | "Silkworm" | "Click to put the silkworm down."
  move         | "Move"     | "Drag to look around, and scroll or pinch to zoom."
}

// Undoing or redoing a change also goes back to how far the worm, or the reeling, had got.
data Version { scene: Scene, along: Silk, was_playing: Bool, was_reeling: Bool }

// It's read only as the page opens, so another tab's work doesn't replace what's on this table.
live kept = storage.slot("scene", Kept.of(Example.fork.scene()), shows_notice: false)
pub live is_unkept = @kept.has_failed

pub var scene = @kept.value.scene()
pub var tool = Tool.twig

// This counts the changes of scene that take the old work off the table at once.
pub var fresh_starts = 0

var stroke: Stroke? = none
var history = undo.History<Version>.new(max_steps: 100)

pub live can_undo = @history.can_undo()
pub live can_redo = @history.can_redo()
pub live is_drawing = @stroke is not none

// The supports to draw, which include the one that's being dragged out.
pub live supports = if @stroke?.support() is some(draft) {
  @scene.supports + [draft]
} else {
  copy @scene.supports
}

pub fn choose(chosen: Tool) { @tool = chosen }

fn current_version() -> Version {
  Version {
    scene: @scene,
    along: player.playhead.along,
    was_playing: player.is_playing,
    was_reeling: player.is_reeling,
  }
}

fn set_out(take next: Scene) {
  viewer.park()
  @kept.set(Kept.of(next))
  @scene = next
}

fn set_out_afresh(take next: Scene) {
  if next != @scene { @fresh_starts += 1 }
  set_out(next)
}

fn change_to(take changed: Scene) {
  @history.record(current_version())
  set_out_afresh(changed)
  player.set_reeling(false)
  player.start_over()
}

pub fn load(example: Example) {
  change_to(example.scene())
  viewer.go_home()
}

pub fn clear() {
  change_to(Scene {})
  choose(:twig)
  viewer.go_home()
}

// A worm goes back to work, but a reeling that was left paused is still paused.
pub fn take_back() {
  var version = current_version()
  if not @history.undo(edit version) { return }
  return_to(version, plays: version.was_playing or not version.was_reeling)
}

// A worm that was left paused is still paused.
pub fn bring_back() {
  var version = current_version()
  if not @history.redo(edit version) { return }
  return_to(version, plays: version.was_playing)
}

fn return_to(version: Version, plays: Bool) {
  set_out_afresh(version.scene)
  player.set_reeling(version.was_reeling)
  if version.was_reeling { viewer.unpark() }
  if plays { player.play_from(version.along) } else { player.scrub_to(version.along) }
}

pub fn put_worm(at: Vec2) { change_to(Scene { ..@scene, worm: at }) }

pub fn erase(support: Size) {
  (rest, worm) = (without(@scene, support), World.of(@scene)?.worm)
  if worm is some(settled) and is_fastened(settled, @scene.supports, support, player.laid) {
    return change_to(rest)
  }

  @history.record(current_version())
  set_out(rest)

  // A worm that couldn't begin has laid nothing, wherever the slider is.
  if worm is none { player.rewind() }
}

pub fn press(at: Vec2) {
  if @tool is not :twig | :corner { return }
  @stroke = Stroke.begin(at, @tool == :corner)
  viewer.park()
}

pub fn drag(to: Vec2) {
  if edit @stroke is some(current) { current.extend(to) }
}

pub fn aim(at: Vec2) {
  if edit @stroke is some(current) { current.aim(at) }
}

// The worm can be carried to its place, as well as put there with a click.
pub fn release(at: Vec2) {
  if @stroke.take()?.support() is some(drawn) {
    change_to(Scene { ..@scene, supports: @scene.supports + [drawn] })
  } else if @tool == :worm {
    put_worm(at)
  }
}

pub fn cancel() { @stroke = none }
