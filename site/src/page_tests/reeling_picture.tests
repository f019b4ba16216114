// What the picture shows while a cocoon is reeled.
import shading { vec2 }
import test_tabs { BrowserTab, css, wait }
import ../bench { bench_at, heap_place, reel_place }
import ../framing { Area, Controls }
import ../playhead { silk_at_notch }
import ../scene { Example }
import ../trials { reeled_to }
import ./colors { brightness, is_brown, is_golden, is_green, is_silk, is_white }
import ./sighting { Sighting }
import ./tab { draw, load, open_page, reel, scrub, two_frames }

with test_tabs

// Lets the view of a reeling settle, and draws one frame. Places are from the cocoon's center.
fn look_at_bench(tab: BrowserTab) -> Sighting {
  wait(3s)
  draw(tab, time: 100ms)
  lens = controls_of(tab).lens_on(bench_at(vec2(0, 0)))
  Sighting.new(tab, lens.center, lens.span)
}

fn controls_of(tab: BrowserTab) -> Controls {
  [window, caption, toolbar, hints, dock] = [
    "canvas", ".caption", ".toolbar", ".hints", ".dock",
  ].map(selector => {
    box = tab.bounding_box(css(selector))
    first = vec2(F32(box.x), F32(box.y))
    Area { first, last: first + vec2(F32(box.width), F32(box.height)) }
  }) else panic("there are five")

  Controls { window: window.last, caption, toolbar, hints, dock }
}

// Whether the cocoon, the reel and the heap are clear of the controls, and those aren't cut off.
fn shows_whole_bench(bench: Sighting) -> Bool {
  bench.shows(vec2(-21, -27), vec2(55, 32))
    and bench.plates.all(plate => plate.x + plate.width <= bench.window.width)
}

test "on a desk or a phone, the cocoon thins to its pupa while the reel fills and the heap grows" {
  set_time_limit(12m)
  tab = open_page()
  (across, down) = each((1100, 720), (390, 700))
  tab.resize(across, down)
  reel(tab)
  scrub(tab, 10, waits: two_frames)
  scrub(tab, 0, waits: two_frames)
  var bench = look_at_bench(tab)
  whole = brightness(bench.ring(vec2(0, 0), 7))
  expect bench.line(vec2(-15, -17), vec2(5, -17), 90).count(color => color.r > 75) >= 4
  expect bench.ring(reel_place, 7).count(is_golden) == 0
    and bench.ring(heap_place, 2).count(is_silk) <= 1  // That's the strand.

  scrub(tab, 800, waits: two_frames)
  bench = look_at_bench(tab)
  expect shows_whole_bench(bench)
  expect bench.line(vec2(-15, -17), vec2(5, -17), 90).count(color => color.r > 75) == 0
  expect brightness(bench.ring(vec2(0, 0), 7)) < whole
  expect bench.line(vec2(22, -20), vec2(22, -8), 100).any(is_silk)
  expect bench.ring(reel_place, 8.5).count(is_golden) >= 12
  expect bench.ring(reel_place, 11.2).count(is_golden) <= 1  // That's the strand.

  scrub(tab, 1000, waits: two_frames)
  bench = look_at_bench(tab)
  expect brightness(bench.ring(vec2(0, 0), 7)) < whole * 2 / 3
  expect bench.ring(vec2(0, 0), 2).count(color => color.r > color.b + 50 and color.g < 160) >= 16
  expect bench.ring(reel_place, 11.2).count(is_golden) >= 12
  expect bench.ring(heap_place, 1.5).count(is_silk) >= 12
    and bench.ring(heap_place, 5).count(is_silk) == 0

  load(tab, "Narrow cell")
  reel(tab)
  scrub(tab, 1000, waits: two_frames)
  bench = look_at_bench(tab)
  expect shows_whole_bench(bench) and bench.ring(heap_place, 5).count(is_silk) >= 6
}

test "Wall marks where the narrow cell pressed its cocoon, and shows the thickness that's left" {
  set_time_limit(12m)
  tab = open_page()
  load(tab, "Narrow cell")
  tab.click("Wall")
  reel(tab)
  tab.click("Pause")
  var bench = look_at_bench(tab)
  expect tab.is_visible("Blue is thin and red is thick. White marks where the shell was pressed.")
  expect bench.ring(vec2(0, 0), 5).all(color => color.r > color.b + 60)
  for side in [F32(-1), 1] {
    expect bench.line(vec2(-6, 9.5 * side), vec2(6, 9.5 * side), 12).all(is_white)
    expect not bench.line(vec2(14 * side, 0), vec2(22 * side, 0), 16).any(is_white)
    expect not bench.line(vec2(24.5 * side, -9), vec2(24.5 * side, 9), 18).any(is_white)
  }

  scrub(tab, 1000, waits: two_frames)
  bench = look_at_bench(tab)

  // The strand may cross this ring twice.
  expect bench.ring(vec2(0, 0), 5).count(color => color.b > color.r + 30) >= 22
  expect is_white(bench.color(0, 9.5))
}

test "the reel turns and has silk of the chosen color, the supports fade, and Inside still works" {
  set_time_limit(12m)
  tab = open_page()
  tab.click("Color of the silk")
  tab.click("Leaf green")
  reel(tab)
  scrub(tab, 600, waits: two_frames)
  var bench = look_at_bench(tab)
  (arms, shell) = (bench.ring(reel_place, 12), bench.ring(vec2(0, 0), 2))
  expect bench.ring(reel_place, 7.6).count(is_green) >= 8

  // This is the middle of the thickest twig.
  expect 30 < bench.color(-18, 16).r < 85

  tab.click("Inside")
  tab.click("Play")
  wait(100ms)
  tab.click("Pause")
  bench = look_at_bench(tab)
  expect bench.ring(reel_place, 12).map(is_brown) != arms.map(is_brown)
  expect brightness(bench.ring(vec2(0, 0), 2)) < brightness(shell) - 20
}

test "a close-up follows the place where the thread leaves, and a break is seen there" {
  set_time_limit(12m)
  tab = open_page()
  tab.click("Close up")
  reel(tab)

  // The fork's first length has just broken, at the twig that the cocoon lies on.
  scrub(tab, 342, waits: two_frames)
  wait(8s)
  draw(tab, time: 100ms)
  world = reeled_to(Example.fork.scene(), silk_at_notch(342))
  broken =
    world.reeling?.pressed.last_where(bend => bend.spent <= world.off) else panic("it has broken")
  close_up = Sighting.new(tab, world.focus().xy(), 32)
  expect is_white(close_up.color(broken.at.mm().x, broken.at.mm().y))
}
