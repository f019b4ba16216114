// Its long axis runs 3 to the right for each 4 down, from (100, 50) mm.
const slanted = Room.chamber(Chamber { center: Point { x: 100_000, y: 50_000 }, run: 3, fall: 4 })

fn is_outside(place: Point) -> Bool { slanted.is_clear_of(place, place) }

test "a chamber is 28 mm long, 16 mm wide and 16 mm deep" {
  expect is_outside(Point { x: 108_400, y: 61_200 })
  expect not is_outside(Point { x: 108_399, y: 61_200 })
  expect is_outside(Point { x: 93_600, y: 54_800 })
  expect not is_outside(Point { x: 93_601, y: 54_800 })
  expect is_outside(Point { x: 100_000, y: 50_000, z: -8000 })
  expect not is_outside(Point { x: 100_000, y: 50_000, z: 7999 })
}

test "silk may pass over a chamber, but not through it" {
  over = Point { x: 100_000, y: 50_000, z: 8500 }
  expect slanted.is_clear_of(over, Point { ..over, x: 102_000 })
  expect not slanted.is_clear_of(over, Point { ..over, z: -8500 })
}

test "a sheet stays under the worm" {
  level = Point { x: 0, y: 0 }
  expect Room.in_front.is_clear_of(level, Point { ..level, z: -300 })
  expect not Room.in_front.is_clear_of(level, Point { ..level, z: 1 })
}
