// What the caption, the panels and the hints do to a pointer that's over them.
import shading { vec2 }
import test_tabs { css, wait }
import ../scene { Example }
import ../trials { part_of }
import ./says
import ./sighting { plates, point_at_mm, tap_at }
import ./tab { figures, forecast_on, kept_scene, load, open_page, press_keys, scrub }

with test_tabs

test "a tap on the caption doesn't put the worm down behind it, or erase a twig that it hides" {
  set_time_limit(12m)
  (across, down, x, y) = each((390, 700, 175.0, 92.0), (1100, 720, 410.0, 100.0))
  has_touch = across == 390
  tab = open_page(across: across, down: down, has_touch: has_touch)
  scrub(tab, 500)
  thread = tab.bounding_boxes(css(".figures dd"))[0]
  tap_at(tab, thread.x + 20, thread.y + 10, has_touch)
  expect figures(tab)[0] == "75.0 m"
  tab.click("Erase")
  tap_at(tab, x, y, has_touch)
  expect figures(tab)[0] == "75.0 m" and tab.is_disabled("Undo")
  expect tab.stored(:local, "scene") is none

  // The keys are still heard.
  tab.press("k")
  expect tab.is_visible("Pause")
}

test "a twig that's begun on the table carries on across the caption, whose tip still works" {
  set_time_limit(12m)
  tab = open_page(across: 1100, down: 720)
  load(tab, "Empty table")
  tab.point_at(css("canvas"), 550, 90)
  tab.pointer_down()
  for x in [325.0, 100.0] { tab.point_at(css("canvas"), x, 90) }
  tab.pointer_up()
  [:twig(path)] = kept_scene(tab).supports else panic("there's one twig")
  expect path.map(place => place.map(side => side.round()))
    == [0, -25, -50].map(x => vec2(F32(x), -27))

  tab.hover(css(".figures [data-tip]"))
  wait(1s)
  expect tab.is_visible(says.evenness_tip)
}

test "nothing that's drawn over the table lets a press through, or has a forecast under it" {
  set_time_limit(12m)
  (across, down) = each((1100, 720), (640, 300))
  tab = open_page(across: across, down: down, storage: :keeping(Example.lone_twig.scene()))
  (open_x, open_y) = (F64(across) * 0.6, F64(down) * 0.5)
  expect tab.count(css(plates)) == 5
  for tool in ["Twig", "Silkworm"] {
    tab.click(tool)
    for box in tab.bounding_boxes(css(plates)) {
      (x, y) = (box.x + box.width / 2, box.y + 1)
      tap_at(tab, x, y, false)
      expect forecast_on(tab) is none
      tab.pointer_down()
      tab.point_at(css("canvas"), open_x, open_y)
      tab.pointer_up()
      expect tab.is_disabled("Undo")
    }
  }

  // The worm is carried across the caption, and then a click slips onto it from just outside.
  caption = tab.bounding_box(css(".caption"))
  (x, edge) = (caption.x + caption.width / 2, caption.y + caption.height)
  tab.point_at(css("canvas"), open_x, open_y)
  tab.pointer_down()
  for (y, is_seen) in [(edge + 5, true), (edge - 5, false), (edge + 2, true)] {
    tab.point_at(css("canvas"), x, y)
    expect (forecast_on(tab) is not none) == is_seen
  }

  tab.pointer_up()
  tab.click("Undo")
  wait(300ms)
  tab.point_at(css("canvas"), x, edge + 1)
  tab.pointer_down()
  tab.point_at(css("canvas"), x, edge - 1)
  tab.pointer_up()
  expect tab.is_disabled("Undo")
}

test "a worm that's carried onto the caption has no forecast there, but can be put down" {
  set_time_limit(12m)
  tab = open_page(across: 1100, down: 720)
  load(tab, "Empty table")
  tab.click("Silkworm")
  point_at_mm(tab, 0, 3)
  tab.pointer_down()
  expect forecast_on(tab) == says.nothing_here
  tab.point_at(css("canvas"), 190, 90)
  expect forecast_on(tab) is none and tab.is_visible("Click to put the silkworm down.")
  tab.pointer_up()
  expect (kept_scene(tab).subject() - vec2(-40, -27)).length() < 0.001
}

test "the mark still erases where it's over the caption" {
  set_time_limit(12m)
  tab = open_page(across: 1100, down: 720)
  press_keys(tab, "e shift+left {"left ".repeat(5)}shift+up shift+up shift+up")
  expect tab.is_visible("The mark is at -15, -27 mm.")
  expect tab.bounding_box(css(".mark")).overlaps(tab.bounding_box(css(".caption")))
  tab.press("enter")
  expect kept_scene(tab) == part_of(:fork, [0, 2, 3])
}
