const level = Card { from: Point { x: -10_000, y: 0 }, to: Point { x: 0, y: 0 } }

fn upright(x: Coordinate, from: Coordinate) -> Card {
  Card { from: Point { x, y: from }, to: Point { x, y: 20_000 } }
}

// Whether silk and a worm can pass between the level wall and another, in both directions.
fn is_open(other: Card, a: Point, b: Point) -> Bool {
  answers = [(a, b), (b, a)].flat_map(((from, to)) => [
    misses_seams([level, other], from, to),
    joints_let_by([other, level], from, to),
  ])

  expect answers.all(answer => answer == answers[0])
  answers[0]
}

test "a joint is shut at any height if its walls only just touch, and open if they don't" {
  (slip, z) = (each(3000, 3001), each(0, 9000))
  in_line = Card { from: Point { x: slip, y: 0 }, to: Point { x: 20_000, y: 0 } }
  end_to_end = is_open(in_line, Point { x: 1500, y: -5000, z }, Point { x: 1500, y: 5000, z })
  end_to_side =
    is_open(upright(-5000, slip), Point { x: -9000, y: 1500, z }, Point { x: 4000, y: 1500, z })
  corner_to_corner =
    is_open(upright(3000, slip), Point { x: -2000, y: 5000, z }, Point { x: 5000, y: -2000, z })
  expect [end_to_end, end_to_side, corner_to_corner].all(answer => answer == (slip > 3000))
}

test "silk may come right up to a slanted seam" {
  expect is_open(upright(3000, 3000), Point { x: -2000, y: 5000 }, Point { x: 1499, y: 1501 })
  expect not is_open(upright(3000, 3000), Point { x: -2000, y: 5000 }, Point { x: 1501, y: 1499 })
}

test "a worm that's put right on a seam can climb down on either side" {
  for y in [-9000, 9000] {
    expect joints_let_by(
      [level, upright(2000, -5000)],
      Point { x: 1000, y: 0 },
      Point { x: 1000, y },
    )
  }
}
