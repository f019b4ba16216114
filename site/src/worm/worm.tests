import shading { vec2 }
import ../scene { Example }
import ../support { Support, limbs_of }

fn settled(example: Example) -> Worm {
  scene = example.scene()
  put = scene.worm else panic("each example has a worm")
  Worm.settle(limbs_of(scene.supports), put, 1) else panic("each example has a support in reach")
}

fn rigged(example: Example) -> Worm {
  var worm = settled(example)
  worm.work_until(scaffold_silk)
  worm
}

test "the scaffold is tied both to supports and to itself" {
  for example in Example.all {
    bends = rigged(example).thread.bends
    expect bends[bends.size - 1].spent >= scaffold_silk
    expect bends.count(bend => bend.hold is :support(_)) > 40
    expect bends.count(bend => bend.hold is :silk(_)) > 40
  }
}

test "silk is tied to both walls of a corner, and goes through neither" {
  var worm = settled(:corner)
  worm.work_until(30_000_000)
  bends = worm.thread.bends
  expect bends.any(bend => bend.hold == :support(0)) and bends.any(bend => bend.hold == :support(1))
  expect bends.all(bend => bend.at.x > -22_000 and bend.at.y < 17_000)
}

expect Worm.settle([], Vec2.zero(), 1) is none

fn gets_into_its_wall(supports: [Support], put: Vec2) -> Bool {
  var worm = Worm.settle(limbs_of(supports), put, 0) else return false
  worm.work_until(8_000_000)
  not worm.is_done and worm.spinner is not none
}

test "a worm with only a peg to hold on to spins a small sheet" {
  expect gets_into_its_wall([:corner(vec2(0, 0), vec2(0, 0))], vec2(0, 0))
}

test "a worm doesn't get stuck on or behind the walls of boxes" {
  origin = vec2(0, 0)
  expect gets_into_its_wall([:corner(vec2(0, 1), origin), :corner(origin, vec2(1, 0))], origin)
  expect gets_into_its_wall([:twig([origin, vec2(0, -1)]), :corner(vec2(8, -2), origin)], origin)
  expect gets_into_its_wall(
    [
      :twig([vec2(0, -22), vec2(0, -23)]),
      :corner(vec2(1, 0), vec2(1, 2)),
      :corner(vec2(19, 8), origin),
    ],
    vec2(1, 4),
  )
}

type Spot = Int where -45 <= it <= 45

fn spot(place: (Spot, Spot)) -> Vec2 { vec2(F32(place.0), F32(place.1)) }

// The rules would all be kept by a worm that did nothing, so this checks that it gets on.
test "among any supports, a worm that can reach one gets well into its wall, through no box" (
  twigs: List<((Spot, Spot), (Spot, Spot))>,
  corners: List<((Spot, Spot), (Spot, Spot))>,
  put: (Spot, Spot),
  seed: u8,
) {
  set_time_limit(6m)
  limbs = limbs_of(
    twigs.map(((from, to)) => Support.twig([spot(from), spot(to)]))
      + corners.map(((apex, opposite)) => Support.corner(spot(apex), spot(opposite)))
  )

  if survey(limbs, spot(put)) is none { return }
  var worm = Worm.settle(limbs, spot(put), seed) else panic("it has a site, but didn't start")
  worm.work_until(8_000_000)
  expect not worm.is_done and worm.spinner is not none

  cards = limbs.filter(limb => limb.is_card)
  places = worm.thread.bends.map(bend => bend.at.mm().xy())
  for k in 1..places.size { expect not is_blocked(cards, places[k - 1], places[k]) }
}
