import ./room { Chamber }

fn mm(x: Int, y: Int, z: Int = 0) -> Point { Point { x: x * 1000, y: y * 1000, z: z * 1000 } }

// A worm at the origin, above a long floor, with a peg that's too far away to use.
fn started() -> Thread {
  berth = Berth {
    at: mm(0, 0),
    room: :chamber(Chamber { center: mm(0, 0), run: 1, fall: 0 }),
    rods: [
      Rod { from: mm(-50, 20), to: mm(50, 20), radius: 1000 },
      Rod { from: mm(0, -43), to: mm(0, -43), radius: 500 },
    ],
  }

  Thread.start(berth, 0, mm(0, 20)) else panic("the floor is within reach")
}

test "the silk spent is the length of the path" {
  var thread = started()
  expect thread.lay([mm(3, 16), mm(6, 20)], :support(0))
  expect thread.lay([mm(6, 16), mm(3, 16)], :silk(1))
  expect thread.bends.map(bend => bend.spent) == [0, 5000, 10_000, 14_000, 17_000]
  expect thread.bends.map(bend => bend.hold) == [:support(0), :loose, :support(0), :loose, :silk(1)]
  expect thread.left == 599_983_000
  expect [0, 4999, 5000, 16_999, supply].map(spent => thread.bend_at(spent)) == [0, 0, 1, 3, 4]
}

test "a thread can't start in the air, or out of reach" {
  expect Thread.start(started().berth, 0, mm(0, 18)) is none
  expect Thread.start(started().berth, 1, mm(0, -43)) is none
  expect Thread.start(started().berth, 2, mm(0, 20)) is none
}

test "it can't be left loose, or fastened to what isn't there" {
  var thread = started()
  expect not thread.lay([], :support(0))
  expect not thread.lay([mm(3, 20)], :loose)
  expect not thread.lay([mm(3, 16)], :support(0))
  expect not thread.lay([mm(3, 16)], :silk(0))
  expect not thread.lay([mm(3, 16)], :silk(1))
  expect thread.bends.size == 1 and thread.left == supply
}

test "it can't be fastened in mid-air, to a place that the same move has passed through" {
  var thread = started()
  expect not thread.lay([mm(3, 16), mm(6, 16), mm(3, 16)], :silk(1))
  expect thread.bends.size == 1 and thread.left == supply
}

test "it can't go beyond the worm's reach, even on the way" {
  var thread = started()
  expect not thread.lay([mm(37, 20)], :support(0))
  expect not thread.lay([mm(0, 43), mm(3, 20)], :support(0))
  expect thread.lay([mm(0, 42), mm(36, 20)], :support(0))
}

test "it can't cut through the worm's room" {
  var thread = started()
  expect not thread.lay([mm(0, -20), mm(0, 20)], :silk(0))
  expect not thread.lay([mm(0, 7), mm(0, 20)], :silk(0))
  expect thread.lay([mm(0, 8), mm(0, 20)], :silk(0))
}

test "it can't go through the wall of a box, but can go round it" {
  berth = Berth { ..started().berth, cards: [Card { from: mm(5, 15), to: mm(5, 25) }] }
  var thread = Thread.start(berth, 0, mm(0, 20)) else panic("the floor is within reach")
  expect not thread.lay([mm(10, 20)], :support(0))
  expect thread.lay([mm(5, 14), mm(10, 20)], :support(0))
}

test "the last of the silk can be spent, and no more" {
  var thread = started()
  for _ in 0..15_000 { expect thread.lay([mm(0, 40), mm(0, 20)], :silk(0)) }
  expect thread.left == 0
  expect not thread.lay([Point { x: 1, y: 20_000 }], :support(0))
}
