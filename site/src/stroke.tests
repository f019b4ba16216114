fn drawn(is_corner: Bool, places: [(F32, F32)]) -> Support? {
  var stroke = Stroke.begin(vec2(0, 0), is_corner)
  for (x, y) in places { stroke.extend(vec2(x, y)) }
  stroke.support()
}

test "a twig follows the drag, without its jitters" {
  expect drawn(false, [(1, 1), (2, -1), (6, 0), (7, 1), (9, 0)])
    == :twig([vec2(0, 0), vec2(6, 0), vec2(9, 0)])
}

test "a box goes from its corner to where the drag ends" {
  expect drawn(true, [(50, 50), (30, -20)]) == :corner(vec2(0, 0), vec2(30, -20))
  expect drawn(true, [(30, -2)]) == :corner(vec2(0, 0), vec2(30, 0))
}

test "a slip of the hand makes nothing" {
  expect drawn(false, [(5, 0), (0, 2)]) is none and drawn(true, [(40, 40), (5, 5)]) is none
}
