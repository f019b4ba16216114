// Measurements for tests. They use none of the worm's own geometry, so they don't share its slips.
import math { pi, tau }
import shading { Vec2, Vec3, direction, vec2, vec3 }
import ./bench { bench_at }
import ./framing { Area, Controls }
import ./lens { Lens }
import ./rules/card { Card }
import ./rules/room { Chamber }
import ./rules/thread { Thread }
import ./support { Limb, Support }

// How far a place is from the nearest part of a straight stretch.
pub fn gap(place: Vec3, from: Vec3, to: Vec3) -> F32 {
  way = to - from
  if (place - from).dot(way) <= 0 { return (place - from).length() }
  if (place - to).dot(way) >= 0 { return (place - to).length() }
  (place - from).cross(way).length() / way.length()
}

expect [vec3(-3, 4, 0), vec3(5, 0, 2), vec3(10, -1, 0)].map(
  place => gap(place, vec3(0, 0, 0), vec3(10, 0, 0))
) == [5, 2, 1]

// How far a place is from the surface of a support, in millimeters. A wall's ends are square.
pub fn clearance(limb: Limb, place: Vec3) -> F32 {
  if not limb.is_card {
    return gap(place, Vec3.of(limb.from, 0), Vec3.of(limb.to, 0)) - limb.radius
  }

  outside = (place.xy() - limb.from.mix(limb.to, 0.5)).abs() - (limb.to - limb.from).abs() / 2
  outside.map(side => max(side - 1.5, 0)).length()
}

// A number that changes if any bend does.
pub fn fingerprint(thread: Thread) -> Int {
  var print = 0
  for bend in thread.bends {
    print = (print * 31 + bend.at.x + bend.at.y * 3 + bend.at.z * 7).floor_mod(1_000_003)
  }

  print
}

// The chamber that a thread is proved to keep out of. It's none for a sheet.
pub fn chamber_of(thread: Thread) -> Chamber? {
  if thread.berth.room is :chamber(chamber) { chamber } else { none }
}

// A place as it would be if the chamber were a ball of radius 1 at the origin, with x along it.
pub fn in_ball(chamber: Chamber, place: Vec3) -> Vec3 {
  (offset, axis) = (place - chamber.center.mm(), axis_of(chamber))
  vec3(offset.xy().dot(axis) / 14, axis.cross(offset.xy()) / 8, offset.z / 8)
}

// Places a quarter of a millimeter apart at most, around a chamber at the level of the supports.
pub fn rim_of(chamber: Chamber) -> List<Vec3> {
  axis = axis_of(chamber)
  List.filled_by(360, k => {
    toward = direction(F32(k) / 360 * tau)
    chamber.center.mm() + Vec3.of(axis * (toward.x * 14) + axis.perpendicular() * (toward.y * 8), 0)
  })
}

fn axis_of(chamber: Chamber) -> Vec2 {
  vec2(F32(chamber.run), F32(chamber.fall)).normalize_or_zero()
}

// Whether a loop is a figure eight, as seen from a direction. Going round one, the thread turns a
// long way left and as far right, and crosses itself. The places go one bend past the loop's end.
pub fn is_figure_eight(places: [Vec3], seen_from: Vec3) -> Bool {
  facing = seen_from.normalize_or_zero()
  var left: F32 = 0, right: F32 = 0
  for k in 2..places.size {
    (before, after) = (places[k - 1] - places[k - 2], places[k] - places[k - 1])
    ahead = before.dot(after) - before.dot(facing) * after.dot(facing)
    angle = before.cross(after).dot(facing).atan2(ahead)
    if angle > 0 { right += angle } else { left -= angle }
  }

  left > pi and right > pi and crosses_itself(places[..places.size - 1], facing)
}

// Stretches that only lie along each other, as they do against a wall, don't count.
fn crosses_itself(places: [Vec3], facing: Vec3) -> Bool {
  for first in 1..places.size {
    for second in first + 2..places.size {
      (a, b, c, d) = (places[first - 1], places[first], places[second - 1], places[second])
      if parts(a, b, c, d, facing) and parts(c, d, a, b, facing) { return true }
    }
  }

  false
}

// Whether the line through `a` and `b` has `c` on one side and `d` on the other.
fn parts(a: Vec3, b: Vec3, c: Vec3, d: Vec3, facing: Vec3) -> Bool {
  side = (b - a).cross(facing)
  (c - a).dot(side) * (d - a).dot(side) < -1e-6
}

test "an eight is told from a ring, a wave and an eight that's squashed flat" {
  angles = List.filled_by(16, k => F32(k) / 14 * tau + 0.3)
  above = vec3(0, 0, 1)
  expect is_figure_eight(angles.map(t => vec3(t.sin() * 4, (2 * t).sin(), 0)), above)
  expect not is_figure_eight(angles.map(t => vec3(t.sin() * 4, t.cos(), 0)), above)
  expect not is_figure_eight(angles.map(t => vec3(t * 0.3, (2 * t).sin() * 4, 0)), above)
  expect not is_figure_eight(angles.map(t => vec3(t.sin() * 4, 0, 0)), above)
}

// The most silk, in millimeters, that's pressed up against any one straight edge of a sheet, away
// from the walls of boxes. A loose edge has only the tips of a loop or two.
pub fn silk_on_cut_edge(thread: Thread) -> F32 {
  places = thread.bends.map(bend => bend.at.mm().xy())
  outline = lower_outline(places) + lower_outline(places.map(place => -place)).map(place => -place)
  var most: F32 = 0
  for k in 1..outline.size {
    along = (outline[k] - outline[k - 1]).normalize() else continue
    var silk: F32 = 0
    for bend in 1..places.size {
      // Any number of lines may be tied to one place on a loose edge.
      if thread.bends[bend].hold != :loose { continue }
      if along.cross(places[bend] - outline[k]).abs() > 0.1 { continue }
      if thread.berth.cards.any(card => is_at_wall(card, places[bend])) { continue }
      silk += (places[bend] - places[bend - 1]).length()
    }

    most = max(most, silk)
  }

  most
}

// Half of the outline that a band would make if it were stretched round these places.
fn lower_outline(places: [Vec2]) -> List<Vec2> {
  var outline = List<Vec2>()
  for place in places.sorted_by(each => (each.x, each.y)) {
    while outline is [.., before, last] and (last - before).cross(place - last) <= 0 {
      _ = outline.pop()
    }

    outline.push(place)
  }

  outline
}

// A wall's corners are a little over 2 mm from the ends of its middle line.
fn is_at_wall(card: Card, place: Vec2) -> Bool {
  gap(Vec3.of(place, 0), card.from.mm(), card.to.mm()) < 2.2
}

// Whether the path through these places crosses the middle line of a box's wall.
pub fn crosses_a_box(places: [Vec2], supports: [Support]) -> Bool {
  for support in supports {
    :corner(apex, opposite) = support else continue
    for k in 1..places.size {
      if crosses_corner(places[k - 1], places[k], apex, opposite) { return true }
    }
  }

  false
}

fn crosses_corner(a: Vec2, b: Vec2, apex: Vec2, opposite: Vec2) -> Bool {
  crosses_level(a, b, apex.y, apex.x, opposite.x)
    or crosses_level(vec2(a.y, a.x), vec2(b.y, b.x), apex.x, apex.y, opposite.y)
}

// Whether a stretch goes from one side of a level wall to the other, between the wall's ends.
fn crosses_level(a: Vec2, b: Vec2, level: F32, from: F32, to: F32) -> Bool {
  if not (min(a.y, b.y) + 0.0005 < level < max(a.y, b.y) - 0.0005) { return false }
  min(from, to) + 0.002 < a.x + (b.x - a.x) * (level - a.y) / (b.y - a.y) < max(from, to) - 0.002
}

// Whether all of a part of the table is in the window, and under none of the controls.
pub fn is_in_view(part: Area, lens: Lens, controls: Controls) -> Bool {
  camera = lens.camera(controls.window)
  (first, last) = (
    (part.first - camera.top_left) / camera.size * controls.window,
    (part.last - camera.top_left) / camera.size * controls.window,
  )

  first.x >= 0
    and first.y >= 0
    and last.x <= controls.window.x
    and last.y <= controls.window.y
    and [controls.caption, controls.toolbar, controls.hints, controls.dock].all(
      box => first.x >= box.last.x
        or first.y >= box.last.y
        or last.x <= box.first.x
        or last.y <= box.first.y
    )
}

// Whether a place, from the cocoon's center, is in the rectangle that reeling brings into view.
pub fn is_on_bench(place: Vec2) -> Bool {
  Area { first, last } = bench_at(vec2(0, 0))
  first.x <= place.x <= last.x and first.y <= place.y <= last.y
}
