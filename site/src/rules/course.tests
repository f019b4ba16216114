import ./rod { Rod }
import ./thread { Berth }

fn at(mm: Int) -> Point { Point { x: mm * 1000, y: 0 } }

// A thread that starts in the middle of a long, level rod.
fn started() -> Thread {
  rod = Rod { from: at(-40), to: at(40), radius: 1000 }
  berth = Berth { at: at(0), room: :in_front, rods: [rod] }
  Thread.start(berth, 0, at(0)) else panic("the rod is within reach")
}

fn go(edit thread: Thread, edit course: Course, places: [Int]) {
  expect thread.lay(places.map(at), :support(0))
  course.feel(thread)
}

test "the worm keeps to a patch until it has laid over 15 mm there, and then turns to a thinner" {
  var thread = started(), course = Course.new([at(10), at(4)])
  course.turn(thread)
  expect course.goal == at(4) and not course.may_turn()

  go(edit thread, edit course, [4, 15, 4])
  expect course.wall.patches.map(patch => patch.thickness) == [0, 15_000] and not course.may_turn()

  go(edit thread, edit course, [3])
  expect course.may_turn()
  course.turn(thread)
  expect course.goal == at(10)
  expect course.turns[1]
    == Turn { bend: 4, spent: 27_000, head: at(3), patch: 0, thicknesses: [0, 16_000] }
}

test "a worm with no patch in its swing has no goal, and is free to look again" {
  var thread = started(), course = Course.new([at(13)])
  course.turn(thread)
  expect course.goal is none and course.turns.is_empty() and course.may_turn()

  go(edit thread, edit course, [1])
  course.turn(thread)
  expect course.goal == at(13)
}
