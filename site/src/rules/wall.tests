fn at(x: Int) -> Point { Point { x, y: 0 } }

test "silk thickens just the patches that it's laid on" {
  var wall = Wall.new([at(0), at(4000), at(9000)])
  wall.thicken([Stretch { end: at(2500), length: 70 }, Stretch { end: at(2501), length: 5 }])
  wall.thicken([Stretch { end: at(-100), length: 1 }])
  expect wall.patches.map(patch => patch.thickness) == [71, 75, 0]
}

test "the worm turns to the thinnest patch that it can reach, and not to a thinner one beyond" {
  var wall = Wall.new([at(0), at(6000), at(12_000), at(18_000)])
  wall.thicken([
    Stretch { end: at(0), length: 30 },
    Stretch { end: at(6000), length: 20 },
    Stretch { end: at(12_000), length: 10 },
  ])
  expect wall.thinnest_within_swing(at(-1)) == 1
  expect wall.thinnest_within_swing(at(0)) == 2
  expect wall.thinnest_within_swing(at(6000)) == 3
  expect wall.thinnest_within_swing(at(30_001)) is none
}

test "of equally thin patches, it turns to the nearest" {
  expect Wall.new([at(0), at(6000), at(12_000)]).thinnest_within_swing(at(7000)) == 1
}

expect Wall.new([]).thinnest_within_swing(at(0)) is none
