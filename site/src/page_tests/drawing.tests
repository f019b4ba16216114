// Setting out supports and the worm with a pointer.
import test_tabs { wait }
import ../trials { Slipped }
import ./colors { is_brown, is_chalk, is_cloth, is_golden }
import ./says
import ./sighting { color_at_mm, colors_around, drag, point_at_mm }
import ./tab { draw, load, open_page, scrub, status }

with test_tabs

test "a worm that's put by one drawn twig lays a sheet along it, and lies on top" {
  set_time_limit(12m)
  tab = open_page()
  load(tab, "Empty table")
  expect status(tab) == says.no_worm
  drag(tab, [(-45, 12), (-15, 12), (15, 12), (45, 12)])
  draw(tab)
  expect is_brown(color_at_mm(tab, -40, 12)) and is_cloth(color_at_mm(tab, 0, 18))

  drag(tab, [(0, 8)])
  expect status(tab) == says.rigging
  scrub(tab, 800)
  draw(tab)
  expect status(tab) == says.laying_sheet
  expect colors_around(tab, 0, 11).count(is_golden) > 20
  expect is_cloth(color_at_mm(tab, -45, -10))
}

test "the corner of a box can be drawn, and shows where an oval would go before the worm is put" {
  set_time_limit(12m)
  tab = open_page()
  load(tab, "Empty table")
  tab.click("Box")
  drag(tab, [(-20, 25), (0, 10), (40, -20)])
  tab.click("Silkworm")
  point_at_mm(tab, -40, 10)
  expect tab.is_visible(says.sheet_here)
  point_at_mm(tab, 0, 12)
  expect tab.is_visible(says.oval_here)
  draw(tab)
  (wall, floor) = (color_at_mm(tab, 30, 23.7), color_at_mm(tab, 30, -5))
  expect wall.r > 130 and wall.r > wall.b + 40 and 25 < floor.r < 90 and floor.r > floor.b
  expect List
    .filled_by(40, k => color_at_mm(tab, F64(k) / 4 - 5, 1.8 + F64(k % 8) / 6))
    .any(is_chalk)

  drag(tab, [(0, 12)])
  scrub(tab, 300)
  expect status(tab) == says.closing_oval
}

test "a twig is kept if the Move tool is chosen just before it's let go" {
  set_time_limit(12m)
  tab = open_page()
  load(tab, "Empty table")
  drag(tab, [(0, 0)])
  point_at_mm(tab, -30, 12)
  tab.pointer_down()
  point_at_mm(tab, 30, 12)
  tab.press("m")
  tab.pointer_up()
  wait(300ms)
  expect status(tab) == says.rigging
}

test "a worm in a small box that's closed by hand says that it has no room" {
  set_time_limit(12m)
  tab = open_page(storage: :keeping(Slipped.small.scene()))
  expect status(tab) == says.stranded
}
