import ../scene { Example }
import ../support { limbs_of }
import ./rigging { is_blocked }

fn settled(example: Example) -> Worm {
  scene = example.scene()
  put = scene.worm else panic("each example has a worm")
  Worm.settle(limbs_of(scene.supports), put, 1) else panic("each example has a support in reach")
}

fn rigged(example: Example) -> Worm {
  var worm = settled(example)
  while not worm.is_done and worm.thread.end().spent < scaffold_silk { worm.work() }
  worm
}

test "the scaffold is tied both to supports and to itself" {
  for example in Example.all {
    bends = rigged(example).thread.bends
    expect bends[bends.size - 1].spent >= scaffold_silk
    expect bends.count(bend => bend.hold is :support(_)) > 40
    expect bends.count(bend => bend.hold is :silk(_)) > 40
  }
}

test "an oval's scaffold is tied to both walls of a corner, and goes through neither" {
  bends = rigged(:corner).thread.bends
  cards = limbs_of(Example.corner.scene().supports)
  expect bends.any(bend => bend.hold == :support(0)) and bends.any(bend => bend.hold == :support(1))
  for k in 1..bends.size {
    expect not is_blocked(cards, bends[k - 1].at.mm().xy(), bends[k].at.mm().xy())
  }
}

expect Worm.settle([], Vec2.zero(), 1) is none
