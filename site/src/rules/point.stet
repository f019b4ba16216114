// Places, in whole micrometers, so that the rules about them are exact. Supports lie in the plane
// of the picture, where x runs right and y runs down. Silk also has a lift, z, toward the viewer,
// which is how it passes in front of the worm or behind it.
import shading { Vec3, vec3 }

pub const micrometers_per_mm = 1000

// The world ends half a meter from its middle.
pub const farthest = 500_000

pub type Coordinate = Int where -farthest <= it <= farthest
pub data Point { x: Coordinate, y: Coordinate, z: Coordinate = 0 }

// The worm plans, and the picture is drawn, in millimeters.
pub fn Point.from_mm(at: Vec3) -> Point {
  Point { x: coordinate(at.x), y: coordinate(at.y), z: coordinate(at.z) }
}

pub fn Point.mm(self) -> Vec3 { vec3(F32(@x), F32(@y), F32(@z)) / F32(micrometers_per_mm) }

fn coordinate(mm: F32) -> Coordinate {
  (mm * F32(micrometers_per_mm)).round().to_int_clamped(-farthest, farthest)
}

pub fn squared_distance(a: Point, b: Point) -> Size {
  (x, y, z) = (a.x - b.x, a.y - b.y, a.z - b.z)
  x * x + y * y + z * z
}

// The straight distance, rounded down to a micrometer.
pub fn distance(a: Point, b: Point) -> Size {
  claim result * result <= squared_distance(a, b) < (result + 1) * (result + 1)

  squared_distance(a, b).isqrt()
}

pub fn is_within(a: Point, b: Point, limit: Coordinate) -> Bool {
  squared_distance(a, b) <= limit * limit
}

expect distance(Point { x: 1, y: 2, z: 3 }, Point { x: 3, y: -1, z: 9 }) == 7
expect is_within(Point { x: 0, y: 0 }, Point { x: 3, y: 4 }, 5)
expect not is_within(Point { x: 0, y: 0 }, Point { x: 3, y: 4, z: 1 }, 5)
expect Point.from_mm(vec3(1.5, -0.002, 900)) == Point { x: 1500, y: -2, z: farthest }
expect Point { x: 1500, y: -250, z: 2000 }.mm() == vec3(1.5, -0.25, 2)
