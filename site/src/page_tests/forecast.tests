// What the Silkworm tool says and shows before a click.
import shading { vec2 }
import test_tabs { css, wait }
import ../world { World }
import ./says
import ./sighting { click, color_at_mm, drag, point_at_mm, tap_at }
import ./tab {
  draw, figures_at_30_m, forecast_on, kept_scene, load, open_page, press_keys, reel, scrub,
}

with test_tabs

test "the Silkworm tool still says what it would spin after a pinch is interrupted" {
  set_time_limit(12m)
  tab = open_page()
  tab.click("Silkworm")
  tab.finger_down(css("canvas"), 220, 240)
  tab.finger_down(css("canvas"), 420, 240, finger: 2)
  tab.cancel_touch()
  point_at_mm(tab, 0, 0)
  expect tab.is_visible(says.oval_here)
}

test "the forecast follows a close-up that moves under a still pointer, and a click does that" {
  set_time_limit(12m)
  tab = open_page(across: 1100, down: 720)
  scrub(tab, 500)
  tab.click("Silkworm")
  point_at_mm(tab, 25, 22)
  expect forecast_on(tab) == says.sheet_here
  tab.press("c")
  wait(8s)
  expect forecast_on(tab) == says.oval_here

  click(tab)
  expect (kept_scene(tab).subject() - vec2(2, 17)).length() < 1
  expect figures_at_30_m(tab)[0] == says.closing_oval
}

test "the ring stays around a still pointer while the table glides under it" {
  set_time_limit(12m)
  tab = open_page()
  load(tab, "Empty table")
  tab.click("Move")
  drag(tab, [(0, 0), (20, 0)])
  tab.click("Silkworm")
  tab.click("Whole scene")
  point_at_mm(tab, 0, 3)
  wait(3s)
  draw(tab)
  for x in [-42.0, 42.0] {
    across = List.filled_by(45, k => color_at_mm(tab, x + F64(k % 3 - 1) / 6, 3 + F64(k / 3) / 6))
    expect across.any(color => color.b > 110)
  }
}

type Upset = close_up | reel | zoom | resize | undo | redo | tool | click

test "whatever changes under a still pointer, a click does what the hint then forecasts" {
  set_time_limit(12m)
  tab = open_page(across: 1100, down: 720)
  upset = Upset.all[each(0..Upset.all.size)]
  if upset is :undo | :redo { load(tab, "Empty table") }
  if upset == :redo { tab.click("Undo") }
  if upset != :tool { tab.click("Silkworm") }

  // The pointer rests where each change makes a difference.
  (x, y) = if upset == :reel { (660.0, 450.0) } else { (775.0, 531.0) }
  tab.point_at(css("canvas"), x, y)
  before = forecast_on(tab)
  match upset {
    :close_up => press_keys(tab, "k c")
    :reel => press_keys(tab, "r")
    :zoom => press_keys(tab, "+ + + + + +")
    :resize => tab.resize(1500, 900)
    :undo => press_keys(tab, "ctrl+z")
    :redo => press_keys(tab, "ctrl+shift+z")
    :tool => press_keys(tab, "w")
    :click => tap_at(tab, x, y, false)
  }

  wait(4s)
  said = forecast_on(tab)
  click(tab)
  expect said == match World.of(kept_scene(tab))?.worm.site {
    some(:oval(_)) => says.oval_here
    some(:sheet(_)) => says.sheet_here
    none => says.nothing_here
  }

  expect said != before or upset == :click
}
