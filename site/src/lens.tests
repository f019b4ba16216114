const wide = vec2(200, 100)
const middle = vec2(0, 0)
const lens = Lens { center: vec2(10, 0), span: 50 }

test "the span fits the window's shorter side" {
  expect lens.camera(wide) == Camera2d { top_left: vec2(-40, -25), size: vec2(100, 50) }
  expect lens.camera(vec2(100, 200)) == Camera2d { top_left: vec2(-15, -50), size: vec2(50, 100) }
  expect lens.place_at(vec2(0, 100), wide) == vec2(-40, 25)
}

test "what's under the pointer stays under it through a drag and a zoom" {
  (from, to) = (vec2(20, 30), vec2(60, 10))
  moved = lens.dragged(from, to, 2, wide, middle)
  expect moved.span == 25 and moved.place_at(to, wide) == lens.place_at(from, wide)
}

type Span = Int where 12 <= it <= 600
type Offset = Int where -150 <= it <= 150

test "the keys move and zoom it as a drag would, in a window with one pixel to the millimeter" (
  span: Span,
  x: Offset,
  y: Offset,
) {
  (start, by) = (Lens { ..lens, span: F32(span) }, vec2(F32(x), F32(y)))
  window = vec2(start.span, start.span)
  expect is_same(start.shifted(by, middle), start.dragged(by, vec2(0, 0), 1, window, middle))
  for magnify in [F32(0.8), 1.25] {
    point = by + window / 2
    zoomed = start.zoomed(magnify, start.center + by, middle)
    expect is_same(zoomed, start.dragged(point, point, magnify, window, middle))
  }
}

fn is_same(a: Lens, b: Lens) -> Bool { a.span == b.span and (a.center - b.center).length() < 0.001 }

test "the table can't be lost" {
  expect lens.dragged(vec2(0, 0), vec2(9000, 0), 0.01, wide, middle).center.x == -120
  expect [0.001, 1000].map(by => lens.dragged(wide, wide, F32(by), wide, middle).span) == [180, 12]
}

test "a glide arrives" {
  var gliding = lens
  for _ in 0..100 { gliding = gliding.toward(Lens {}, 0.1) }
  expect gliding == Lens {}
}

type OnTable = Int where -400 <= it <= 400

test "wherever a scene is, its cocoon can be seen whole, and any part of it can be zoomed in on" (
  x: OnTable,
  y: OnTable,
) {
  (subject, window) = (vec2(F32(x), F32(y)), vec2(500, 500))
  home = Lens.on(subject)
  camera = home.camera(window)
  for offset in [vec2(-25, -25), vec2(25, -25), vec2(-25, 25), vec2(25, 25)] {
    point = (subject + offset - camera.top_left) / camera.size * window
    expect 0 <= point.x <= 500 and 0 <= point.y <= 500
    close = home.dragged(point, window / 2, 5, window, subject)
    expect (close.center - (subject + offset)).length() < 0.01
  }
}
