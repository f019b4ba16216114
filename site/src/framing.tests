import ./bench { bench_at }

fn area(left: F32, top: F32, right: F32, bottom: F32) -> Area {
  Area { first: vec2(left, top), last: vec2(right, bottom) }
}

pub type Side = Int where 300 <= it <= 3000
type OnTable = Int where -400 <= it <= 400

// Controls of a typical size, in a window that's low, narrow or neither.
pub fn controls_in(width: Side, height: Side) -> Controls {
  (x, y) = (F32(max(width, if height < 568 { 640 } else { 320 })), F32(height))
  (caption, toolbar, hints, dock) = if height < 568 {
    (area(6, 6, 205, 100), area(x - 430, 6, x - 6, 56), area(6, y - 130, 205, y - 60), y - 56)
  } else if x <= 760 {
    (area(6, 6, x - 6, 85), area(6, 90, 235, 185), area(6, y - 150, x - 6, y - 110), y - 105)
  } else {
    (
      area(22, 18, 310, 125),
      area(x - 430, 18, x - 22, 63),
      area(x / 2 - 185, y - 95, x / 2 + 185, y - 70),
      y - 62,
    )
  }

  Controls { window: vec2(x, y), caption, toolbar, hints, dock: area(6, dock, x - 6, y - 6) }
}

// Whether all of a part of the table is in the window, and under none of the controls.
pub fn is_in_view(part: Area, lens: Lens, controls: Controls) -> Bool {
  camera = lens.camera(controls.window)
  (first, last) = (
    (part.first - camera.top_left) / camera.size * controls.window,
    (part.last - camera.top_left) / camera.size * controls.window,
  )

  first.x >= 0
    and first.y >= 0
    and last.x <= controls.window.x
    and last.y <= controls.window.y
    and [controls.caption, controls.toolbar, controls.hints, controls.dock].all(
      box => first.x >= box.last.x
        or first.y >= box.last.y
        or last.x <= box.first.x
        or last.y <= box.first.y
    )
}

test "in any window, a cocoon, its reel and its heap are in view and clear of the controls" (
  width: Side,
  height: Side,
  x: OnTable,
  y: OnTable,
) {
  (controls, bench) = (controls_in(width, height), bench_at(vec2(F32(x), F32(y))))
  expect is_in_view(bench, controls.lens_on(bench), controls)
}

test "the controls keep the room that they've had, until the window changes" {
  tall = controls_in(390, 700)
  short = Controls {
    ..tall,
    caption: area(6, 6, 340, 65),
    toolbar: area(6, 90, 235, 140),
    hints: area(40, 570, 350, 590),
  }

  turned = Controls { ..short, window: vec2(700, 390) }
  expect short.joined(tall) == tall and tall.joined(short) == tall and turned.joined(tall) == turned
}
