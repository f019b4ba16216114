// What the picture shows while the worm spins.
import shading { Vec2, direction }
import test_tabs { BrowserTab, wait }
import ../playhead { silk_at_notch }
import ../scene { Example }
import ../trials { spun_to }
import ./colors { is_brown, is_cloth, is_golden, is_green, is_pale }
import ./says
import ./sighting { color_at_mm, colors_around, drag }
import ./tab { draw, figures, load, open_page, scrub, status }

with test_tabs

test "at the end of the thread there's a pupa in a glowing oval, and scrubbing back unspins it" {
  set_time_limit(12m)
  tab = open_page()
  scrub(tab, 1000)
  draw(tab)
  expect status(tab) == says.finished_oval
  [thread, eights, evenness] = figures(tab) else panic("there are three figures")
  expect thread == "600.0 m" and eights.starts_with("29,")
  expect 90 <= (evenness.replace("%", "").to_int() else 0) < 100
  for (x, y) in [(3.0, 8.0), (-11.0, 13.0), (17.0, 2.0), (1.0, 0.0)] {
    expect is_golden(color_at_mm(tab, x, y))
  }

  halo = color_at_mm(tab, -2, -7)
  expect halo.r > halo.b and is_cloth(color_at_mm(tab, 50, 30))

  tab.click("Inside")
  wait(6s)
  draw(tab)
  pupa = color_at_mm(tab, 3, 7)
  expect is_brown(pupa) and pupa.b < 70

  scrub(tab, 0)
  draw(tab)
  expect status(tab) == says.rigging
  expect figures(tab) == ["0.00 m", "0", "0%"]
  expect colors_around(tab, 3, 7).count(is_golden) == 0 and is_cloth(color_at_mm(tab, -2, -7))
}

test "the scaffold is drawn as fine lines across the open space above the worm" {
  set_time_limit(12m)
  tab = open_page()
  scrub(tab, 200)
  draw(tab)
  row = List.filled_by(90, k => color_at_mm(tab, F64(k) / 6 - 10, -10))
  expect row.count(color => color.r > 60) >= 4 and row.count(is_cloth) >= 30
}

// The most blue in any pixel at a place or next to it. Only what's near white has much.
fn whiteness_near(tab: BrowserTab, at: Vec2) -> Int {
  pixels =
    List.filled_by(9, k => color_at_mm(tab, at.x + F64(k % 3 - 1) / 6, at.y + F64(k / 3 - 1) / 6))
  pixels.map(pixel => pixel.b).max() else 0
}

test "the thread is drawn where it was laid, and its newest part shines" {
  set_time_limit(12m)
  tab = open_page()
  scrub(tab, 40)
  draw(tab)
  world = spun_to(Example.fork.scene(), silk_at_notch(40))
  bends = world.worm.thread.bends[..world.worm.thread.bend_at(world.shown)]
  for bend in bends { expect whiteness_near(tab, bend.at.mm().xy()) > 110 }
}

test "the near wall can be looked through, and the wall's thickness can be mapped" {
  set_time_limit(12m)
  tab = open_page()
  scrub(tab, 750)
  draw(tab)
  expect colors_around(tab, 3, 7).count(is_pale) == 0

  tab.click("Inside")
  wait(1s)
  draw(tab)
  expect colors_around(tab, 3, 7).count(is_pale) >= 3

  tab.click("Wall")
  wait(1s)
  draw(tab)
  dots = List.filled_by(150, k => color_at_mm(tab, F64(k % 15) * 1.9 - 10, F64(k / 15) * 1.5 + 1))
  expect dots.any(dot => dot.b > dot.r + 40) and dots.any(dot => dot.r > dot.b + 40)
  expect dots.count(dot => dot.b > dot.r) > 30
}

test "the map's ring is on the patch that the worm has chosen" {
  set_time_limit(12m)
  tab = open_page()
  tab.click("Wall")
  scrub(tab, 350)
  draw(tab)
  world = spun_to(Example.fork.scene(), silk_at_notch(350))
  some(spinner) = world.worm.spinner else panic("it has begun the wall")
  patch =
    spinner.course.wall.patches[world.last_turn()?.patch else panic("it has turned")].at.mm().xy()
  for k in 0..6 {
    expect whiteness_near(tab, patch + direction(F32(k)) * 1.4) > 235
  }
}

test "the silk can be another color" {
  set_time_limit(12m)
  tab = open_page()
  scrub(tab, 550)
  tab.click("Color of the silk")
  tab.click("Leaf green")
  draw(tab)
  expect is_green(color_at_mm(tab, -12, 14)) and is_green(color_at_mm(tab, 18, 1))
}

test "a flat wall has the same cut edge at both of its ends" {
  set_time_limit(12m)
  tab = open_page()
  load(tab, "Empty table")
  tab.click("Box")
  drag(tab, [(-20, 12), (0, 12), (20, 12)])
  draw(tab)
  for x in [-21.0, 21.0] {
    expect is_cloth(color_at_mm(tab, x, 10.2)) and not is_cloth(color_at_mm(tab, x, 10.7))
  }
}
