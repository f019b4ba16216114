// The part of the table that a worm and its finished work take up, without the scaffold. Places are
// in millimeters.
import math { tau }
import shading { Vec2, Vec3, direction, vec2 }
import ./body { Body }
import ./framing { Area, Controls }
import ./lens { Lens }
import ./scene { Scene }
import ./world { World }
import ./worm/survey { Site, body_radius }
import ./worm/worm { Worm }

const sides = 48

// An oval's floss stands out this far, as a layer of its wall.
const outermost_layer: F32 = -0.6

// A sheet's loops stray this far from its patches, and the worm swings this far from its middle.
const loop_stray: F32 = 9
const body_swing: F32 = 20

// It's a convex figure, with how far it reaches in each of some directions. The work is all inside
// it, and may fall short by as much as `slack`. `center` is where the worm settles.
pub type Outline { pub readonly center: Vec2, reaches: List<F32>, slack: F32 = 0 }
  where reaches.size == sides

// What can be told before any of the wall is spun. It's none if the scene has no worm.
pub fn Outline.foreseen(scene: Scene) -> Outline? {
  put = try scene.worm
  var worm = World.of(scene)?.worm else {
    // One that can't begin casts about where it was put.
    poses = List.filled_by(33, k => Body.lying_at(put, time: F32(k) / 10))
    return around(put, poses.flat_map(pose => pose.joints), margin: body_radius)
  }

  center = worm.site.center()
  if worm.site is :oval(shell) {
    rim = ring(center, 1).map(place => shell.settle(place, outermost_layer))
    return around(center, rim, margin: 1, slack: 2.5)
  }

  // A sheet's shape is set by its scaffold, so that much has to be spun.
  worm.work_on_scaffold()
  patches = worm.spinner?.course.wall.patches.map(patch => patch.at) else []
  loops = (patches + [worm.thread.end().at])
    .flat_map(middle => ring(middle.mm().xy(), loop_stray))
    .map(place => worm.site.settle(place, 0))
  around(center, loops + swing_on(worm.site), margin: 1, slack: 6)
}

// The outline of what a worm has really spun.
pub fn Outline.of(worm: Worm) -> Outline {
  around(worm.site.center(), worm.wall_bends().map(bend => bend.at.mm()) + swing_on(worm.site))
}

// Where the worm's body goes. In an oval, that's inside the silk.
fn swing_on(site: Site) -> List<Vec3> {
  :sheet(sheet) = site else return []
  ring(sheet.center, body_swing).map(place => sheet.settle(place))
}

fn facing(side: Int) -> Vec2 { direction(F32(side) / sides * tau) }

fn ring(center: Vec2, radius: F32) -> List<Vec3> {
  List.filled_by(sides, side => Vec3.of(center + facing(side) * radius, 0))
}

fn around(center: Vec2, places: [Vec3], margin: F32 = 0.2, slack: F32 = 0) -> Outline {
  reaches = List.filled_by(sides, side => {
    way = facing(side)
    var farthest = center.dot(way)
    for place in places { farthest = max(farthest, place.x * way.x + place.y * way.y) }
    farthest + margin
  })

  Outline { center, reaches, slack }
}

// The smallest rectangle that holds it.
pub fn Outline.bounds(self) -> Area {
  Area {
    first: -vec2(@reaches[sides / 2], @reaches[sides * 3 / 4]),
    last: vec2(@reaches[0], @reaches[sides / 4]),
  }
}

// Whether all of the work is in the window and clear of the controls. It's too close to call if
// that depends on the slack.
pub type Fit = clear | partly_hidden | too_close_to_call

pub fn Outline.fit_in(self, lens: Lens, controls: Controls) -> Fit {
  if @is_clear(lens, controls) { return :clear }
  least = Outline { center: @center, reaches: @reaches.map(reach => reach - @slack) }
  if least.is_clear(lens, controls) { :too_close_to_call } else { :partly_hidden }
}

fn Outline.is_clear(self, lens: Lens, controls: Controls) -> Bool {
  camera = lens.camera(controls.window)
  mm_per_pixel = camera.size / controls.window
  Area { first: camera.top_left, last: camera.top_left + camera.size }.holds(@bounds())
    and controls.areas().all(
      control => @misses(
        camera.top_left + control.first * mm_per_pixel,
        camera.top_left + control.last * mm_per_pixel,
      )
    )
}

// Whether the rectangle with these opposite corners is wholly beyond one of its sides.
fn Outline.misses(self, a: Vec2, b: Vec2) -> Bool {
  corners = [a, vec2(a.x, b.y), b, vec2(b.x, a.y)]
  not sides.all_below(side => corners.any(corner => corner.dot(facing(side)) < @reaches[side]))
}
