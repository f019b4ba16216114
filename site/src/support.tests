test "a twig is an unbroken chain from one end of its path to the other, and tapers" {
  limbs = Support.twig([vec2(0, 0), vec2(30, 0), vec2(30, 40)]).limbs()
  expect limbs[0].from == vec2(0, 0)
  expect (limbs[limbs.size - 1].to - vec2(30, 40)).length() < 0.001
  for k in 1..limbs.size {
    expect (limbs[k].from - limbs[k - 1].to).length() < 0.001
    expect 0.8 <= limbs[k].radius < limbs[k - 1].radius
  }
}

test "a twig that goes nowhere has no limbs" {
  expect limbs_of([:twig([]), :twig([vec2(1, 1)]), :twig([vec2(1, 1), vec2(1, 1)])]).is_empty()
}

test "a corner is two walls that meet at its apex" {
  rods = Support.corner(vec2(-10, 20), vec2(30, -5)).limbs().map(limb => limb.rod())
  apex = Point { x: -10_000, y: 20_000 }
  expect rods == [
    Rod { from: apex, to: Point { x: 30_000, y: 20_000 }, radius: 1500 },
    Rod { from: apex, to: Point { x: -10_000, y: -5000 }, radius: 1500 },
  ]
}
