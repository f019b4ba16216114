import ./bench { bench_at }
import ./ruler { is_in_view }
import ./trials { Side, area, controls_in }

type OnTable = Int where -400 <= it <= 400

test "in any window, a cocoon, its reel and its heap are in view and clear of the controls" (
  width: Side,
  height: Side,
  x: OnTable,
  y: OnTable,
) {
  (controls, bench) = (controls_in(width, height), bench_at(vec2(F32(x), F32(y))))
  expect is_in_view(bench, controls.lens_on(bench), controls)
}

test "the controls keep the room that they've had, until the window changes" {
  tall = controls_in(390, 700)
  short = Controls {
    ..tall,
    caption: area(6, 6, 340, 65),
    toolbar: area(6, 90, 235, 140),
    hints: area(40, 570, 350, 590),
  }

  turned = Controls { ..short, window: vec2(700, 390) }
  expect short.joined(tall) == tall and tall.joined(short) == tall and turned.joined(tall) == turned
}
