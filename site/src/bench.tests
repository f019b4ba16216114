import ./trials { Trial }

pub fn is_on_bench(place: Vec2) -> Bool {
  top_left.x <= place.x <= bottom_right.x and top_left.y <= place.y <= bottom_right.y
}

expect is_on_bench(reel_place + arm_length) and is_on_bench(reel_place - arm_length)
expect peg_radius + skein_thickness(reelable) < arm_length

test "even the outermost loops of a cocoon are in the rectangle that's brought into view" (
  trial: Trial,
) {
  set_time_limit(6m)
  worm = trial.spun(7) else return
  if worm.site is :sheet(_) { return }

  // The first eight starts on the scaffold.
  first = worm.spinner?.first_bend else return
  for bend in worm.thread.bends[first + 1..] {
    expect is_on_bench(bend.at.mm().xy() - worm.site.center())
  }
}

type Side = Int where 320 <= it <= 3000
type OnTable = Int where -400 <= it <= 400

test "in any window, that rectangle is in view and clear of the controls" (
  width: Side,
  height: Side,
  x: OnTable,
  y: OnTable,
) {
  (window, cocoon) = (vec2(F32(width), F32(height)), vec2(F32(x), F32(y)))
  toolbar = if width > 760 { vec2(window.x - 22, 63) } else { vec2(310, 180) }
  controls = Controls { window, caption: vec2(310, 125), toolbar, footer: window.y - 95 }
  camera = controls.lens_on(cocoon).camera(window)
  (first, last) = (
    (cocoon + top_left - camera.top_left) / camera.size * window,
    (cocoon + bottom_right - camera.top_left) / camera.size * window,
  )
  expect first.x >= 0 and last.x <= window.x and last.y <= controls.footer
  for corner in [controls.caption, controls.toolbar] {
    expect first.x >= corner.x or first.y >= corner.y
  }
}

test "the controls keep the room that they've had, until the window changes" {
  tall = Controls {
    window: vec2(390, 700),
    caption: vec2(380, 145),
    toolbar: vec2(310, 200),
    footer: 560,
  }

  short = Controls { ..tall, caption: vec2(340, 125), toolbar: vec2(310, 180), footer: 580 }
  turned = Controls { ..short, window: vec2(700, 390) }
  expect short.joined(tall) == tall and tall.joined(short) == tall and turned.joined(tall) == turned
}
