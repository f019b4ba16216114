// Measurements for tests. They use none of the worm's own geometry, so they don't share its slips.
import math { tau }
import shading { Vec2, Vec3, direction, vec2, vec3 }
import ./rules/room { Chamber }
import ./rules/thread { Thread }

// How far a place is from the nearest part of a straight stretch.
pub fn gap(place: Vec3, from: Vec3, to: Vec3) -> F32 {
  way = to - from
  if (place - from).dot(way) <= 0 { return (place - from).length() }
  if (place - to).dot(way) >= 0 { return (place - to).length() }
  (place - from).cross(way).length() / way.length()
}

expect [vec3(-3, 4, 0), vec3(5, 0, 2), vec3(10, -1, 0)].map(
  place => gap(place, vec3(0, 0, 0), vec3(10, 0, 0))
) == [5, 2, 1]

// The chamber that a thread is proved to keep out of. It's none for a sheet.
pub fn chamber_of(thread: Thread) -> Chamber? {
  if thread.berth.room is :chamber(chamber) { chamber } else { none }
}

// A place as it would be if the chamber were a ball of radius 1 at the origin, with x along it.
pub fn in_ball(chamber: Chamber, place: Vec3) -> Vec3 {
  (offset, axis) = (place - chamber.center.mm(), axis_of(chamber))
  vec3(offset.xy().dot(axis) / 14, axis.cross(offset.xy()) / 8, offset.z / 8)
}

// Places a quarter of a millimeter apart at most, around a chamber at the level of the supports.
pub fn rim_of(chamber: Chamber) -> List<Vec3> {
  axis = axis_of(chamber)
  List.filled_by(360, k => {
    toward = direction(F32(k) / 360 * tau)
    chamber.center.mm() + Vec3.of(axis * (toward.x * 14) + axis.perpendicular() * (toward.y * 8), 0)
  })
}

fn axis_of(chamber: Chamber) -> Vec2 {
  vec2(F32(chamber.run), F32(chamber.fall)).normalize_or_zero()
}
