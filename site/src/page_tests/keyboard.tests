// Doing everything by the keys, and the mark that they move.
import test_tabs { BrowserTab, css, wait }
import ./colors { is_brown, is_cloth }
import ./says
import ./sighting { Sighting, click, color_at_mm, drag, point_at_mm }
import ./tab { draw, figures, load, open_page, press_keys, scrub, status }

with test_tabs

// The page has fewer than 30 places for Tab to stop at.
fn tab_to(tab: BrowserTab, target: Str) {
  for _ in 0..30 {
    if tab.is_focused(target) { return }
    tab.press("tab")
  }

  panic("Tab never gets to {target}")
}

fn is_mark_at(tab: BrowserTab, x: F64, y: F64) -> Bool {
  (box, (across, down)) = (tab.bounding_box(css(".mark")), Sighting.usual(tab).pixel_of(x, y))
  (box.x + box.width / 2).is_near(across, 1) and (box.y + box.height / 2).is_near(down, 1)
}

test "the keys step along the thread, choose tools and open the help" {
  set_time_limit(12m)
  tab = open_page()
  scrub(tab, 100)
  for key in [".", ".", ".", ".", ".", ".", ","] { tab.press(key) }
  wait(200ms)
  expect figures(tab)[0] == "0.61 m"
  tab.press("b")
  expect tab.is_visible("Drag outward from where the box's corner should be.")
  tab.press("?")
  expect tab.is_visible("One thread, 600 meters long")
  expect ["Redo", "Mark 1 mm left", "Zoom in"].all(label => tab.is_visible(label))
}

test "by keys alone, a corner is drawn, a worm is put in it, and a twig is begun and dropped" {
  set_time_limit(12m)
  tab = open_page()
  tab_to(tab, "Scenes")
  press_keys(tab, "enter end enter")
  expect status(tab) == says.no_worm

  press_keys(tab, "b shift+left shift+left shift+down shift+down enter")
  expect is_mark_at(tab, -20, 23)
  press_keys(tab, "{"shift+right shift+up ".repeat(5)}enter")
  press_keys(tab, "{"shift+left shift+down ".repeat(3)}{"left down ".repeat(5)}w")
  expect is_mark_at(tab, -5, 8) and tab.is_visible(says.oval_here)
  press_keys(tab, "enter")
  expect status(tab) == says.rigging

  press_keys(tab, "k")
  (scene, progress) = (tab.stored(:local, "scene"), figures(tab))
  expect scene
    == `{"supports":[{"corner":[{"x":-20,"y":23},{"x":30,"y":-27}]}],"worm":{"x":-5,"y":8}}`
  expect progress[0] != "0.00 m"
  press_keys(tab, "t shift+left shift+left left left left left left enter shift+up")
  draw(tab)
  expect is_brown(color_at_mm(tab, -30, 5))
  press_keys(tab, "escape")
  draw(tab)
  expect is_cloth(color_at_mm(tab, -30, 5))
  expect tab.stored(:local, "scene") == scene and figures(tab) == progress
}

test "a twig that's drawn by keys bends at each Space, and only a press or leaving the table loses it" {
  set_time_limit(12m)
  tab = open_page()
  load(tab, "Empty table")
  point_at_mm(tab, 30, 0)
  press_keys(tab, "t enter enter shift+right shift+down space shift+right")
  point_at_mm(tab, 35, 0)
  tab.hover("Help")
  press_keys(tab, "enter")
  drawn = `{"supports":[{"twig":[{"x":0,"y":3},{"x":10,"y":13},{"x":20,"y":13}]}]}`
  expect tab.stored(:local, "scene") == drawn

  press_keys(tab, "enter shift+up tab shift+tab enter escape")
  expect tab.stored(:local, "scene") == drawn

  press_keys(tab, "enter shift+up")
  drag(tab, [(-30, 10)])
  expect not tab.is_visible(css(".mark"))
  expect tab.stored(:local, "scene") == drawn.replace("]}]}", `]}],"worm":{"x":-30,"y":10}}`)
}

test "the keys zoom and move the table, and bring up the tip on Evenness" {
  set_time_limit(12m)
  tab = open_page()
  load(tab, "Lone twig")
  scrub(tab, 0)
  press_keys(tab, "m shift+up")
  draw(tab)
  expect is_brown(color_at_mm(tab, -44, 24)) and is_cloth(color_at_mm(tab, -44, 14))

  // This magnifies it 1.95 times, around the mark at (0, -7).
  press_keys(tab, "+ + =")
  draw(tab)
  expect is_brown(color_at_mm(tab, -39, 29.5)) and is_cloth(color_at_mm(tab, -44, 24))
  press_keys(tab, "- - -")
  draw(tab)
  expect is_brown(color_at_mm(tab, -44, 24))

  expect not tab.is_visible(says.evenness_tip)
  tab_to(tab, css(".figures [data-tip]"))
  wait(1s)
  expect tab.is_visible(says.evenness_tip)
}

test "the view follows the mark, and the forecast there is the one that a pointer gets" {
  set_time_limit(12m)
  tab = open_page()
  load(tab, "Empty table")
  press_keys(tab, "b {"shift+right ".repeat(9)}enter shift+right shift+down enter")
  press_keys(tab, "enter shift+left shift+up enter w {"right down ".repeat(4)}right down")
  expect tab.is_visible("The mark is at 95, 8 mm.") and tab.is_visible(says.nothing_here)
  box = tab.bounding_box(css(".mark"))
  expect 0 < box.x < 600 and 0 < box.y < 440

  tab.point_at(css("canvas"), box.x + 11, box.y + 11)
  expect not tab.is_visible(css(".mark")) and tab.is_visible(says.nothing_here)
  click(tab)
  wait(300ms)
  expect status(tab) == says.stranded
}

test "the slider, the menus and the buttons keep their own keys" {
  set_time_limit(12m)
  tab = open_page()
  scrub(tab, 100)
  tab.press_in("Follow the thread", "right")
  expect tab.value("Follow the thread") == "101"
  tab.focus("Scenes")
  press_keys(tab, "down down left right enter")
  expect tab.is_enabled("Undo") and not tab.is_visible(css(".mark"))
  tab.press_in("Undo", "enter")
  expect tab.is_disabled("Undo")
  tab_to(tab, css("canvas"))
  expect is_mark_at(tab, 0, 3)
}
