// Which support Erase highlights and takes.
import shading { vec2 }
import test_tabs { BrowserTab, css, wait }
import ../scene { Example }
import ../trials { part_of }
import ./colors { is_brown, is_cloth, is_ivory, is_pink }
import ./says
import ./sighting { Sighting, click, color_at_mm, drag, point_at_mm }
import ./tab {
  draw, figures, kept_scene, load, open_page, press_keys, reeled_to_the_end, reload, scrub, status,
}

with test_tabs

fn open_at_75_m(scene: Str) -> BrowserTab {
  tab = open_page()
  load(tab, scene)
  scrub(tab, 500)
  expect figures(tab)[0] == "75.0 m"
  tab
}

test "with Erase, a click that's near no support, a drag and a pinch all change nothing" {
  set_time_limit(12m)
  tab = open_at_75_m("Narrow cell")
  before = figures(tab)
  tab.click("Erase")
  drag(tab, [(0, 16)])
  drag(tab, [(0, 0)])
  drag(tab, [(-10, 11), (10, 11)])
  drag(tab, [(-10, 11), (10, 11), (-10, 11)])
  press_keys(tab, "e up enter")
  (across, down) = Sighting.usual(tab).pixel_of(0, 11)
  tab.finger_down(css("canvas"), across, down)
  tab.finger_down(css("canvas"), across + 60, down, finger: 2)
  tab.finger_up()
  tab.finger_up(finger: 2)
  wait(300ms)
  expect kept_scene(tab) == Example.cell.scene()
  expect figures(tab) == before and tab.is_visible("Play")

  tab.click("Undo")
  expect kept_scene(tab) == Example.fork.scene() and tab.is_disabled("Undo")
}

test "a click near a wall erases its whole corner, which is one step and stays gone after a reload" {
  set_time_limit(12m)
  tab = open_at_75_m("Narrow cell")
  tab.click("Erase")
  drag(tab, [(0, 15)])
  expect kept_scene(tab) == part_of(:cell, [1])
  expect status(tab) == says.rigging and tab.is_visible("Pause")
  expect reeled_to_the_end(tab) == "Reeled 471.4 m in 5 lengths."

  tab.click("Undo")
  expect kept_scene(tab) == Example.cell.scene()
  tab.click("Redo")
  reload(tab)
  expect reeled_to_the_end(tab) == "Reeled 471.4 m in 5 lengths."
}

test "by keys alone, the corner that was drawn last is erased where two overlap" {
  set_time_limit(12m)
  tab = open_at_75_m("Narrow cell")
  press_keys(tab, "e {"shift+right ".repeat(3)}left left left left shift+down up up")
  expect tab.is_visible("The mark is at 26, 11 mm.")
  expect tab.is_visible("The arrows move the mark, and Enter erases the highlighted support.")
  press_keys(tab, "enter")
  expect kept_scene(tab) == part_of(:cell, [0])
  expect reeled_to_the_end(tab) == "Reeled 468.9 m in 4 lengths."
}

test "on a phone, a tap erases the lone twig and all the silk, and the worm stays" {
  set_time_limit(12m)
  tab = open_page(has_touch: true)
  load(tab, "Lone twig")

  // This holds the usual view, which would otherwise move to have the sheet clear of the toolbar.
  tab.click("Move")
  drag(tab, [(0, 10), (10, 10), (0, 10)])
  tab.resize(390, 700)
  scrub(tab, 500)
  for box in tab.bounding_boxes(css(".toolbar button")) {
    expect box.x >= 0 and box.x + box.width <= 390 and box.y >= 0 and box.y + box.height <= 700
  }

  tab.tap("Erase")
  (x, y) = Sighting.usual(tab).pixel_of(0, 1)
  tab.finger_down(css("canvas"), x, y)
  tab.finger_up()
  draw(tab)
  expect kept_scene(tab) == part_of(:lone_twig, [])
  expect status(tab) == says.stranded
  across = List.filled_by(40, k => tab.color_at(css("canvas"), 195, 260 + F64(k) * 4))
  expect across.any(is_ivory) and across.count(is_cloth) >= 28

  // A finger that has been lifted highlights nothing.
  tab.tap("Undo")
  draw(tab)
  expect is_brown(tab.color_at(css("canvas"), 10, 394))
}

test "a twig that's under way when Erase is chosen is still drawn, and erases nothing" {
  set_time_limit(12m)
  tab = open_page()
  load(tab, "Lone twig")
  point_at_mm(tab, 0, 1)
  tab.pointer_down()
  tab.press("e")
  tab.pointer_up()
  expect kept_scene(tab) == Example.lone_twig.scene()

  press_keys(tab, "t shift+down enter shift+up e enter")
  expect kept_scene(tab).supports
    == Example.lone_twig.scene().supports + [:twig([vec2(0, 13), vec2(0, 3)])]
}

test "a mark that's in plain sight still erases after Reel has moved the view" {
  set_time_limit(12m)
  tab = open_page(across: 1100, down: 720)
  press_keys(tab, "e {"shift+left left ".repeat(3)}shift+up r")
  wait(6s)
  expect tab.is_visible("The mark is at -33, -7 mm.") and tab.is_visible("Reeled")
  tab.press("enter")
  expect tab.is_enabled("Undo") and kept_scene(tab) == part_of(:fork, [1, 2, 3])
}

test "the hint explains Erase, beside Wall's legend too, and so does Help" {
  set_time_limit(12m)
  tab = open_page()
  expect tab.texts(css(".toolbar .word")) == ["Twig", "Box", "Erase", "Silkworm", "Move"]
  tab.press("e")
  hint = "Click a twig or a box's wall to erase it."
  expect tab.is_visible(hint)
  tab.click("Wall")
  expect tab.has_text(css(".hint"), "the thinnest of those. {hint}")
  tab.press("?")
  expect tab.is_visible("Erasing") and tab.is_visible("Erase a support")
}

// Which of the fork's twigs are highlighted. These places are on their axes.
fn highlighted_twigs(tab: BrowserTab, raised: F64 = 0) -> List<Int> {
  draw(tab, time: 100ms)
  places = [(-40.0, -8.5), (-14.5, -22.5), (29.0, -12.5), (-44.0, 29.5)]
  [0, 1, 2, 3].filter(k => is_pink(color_at_mm(tab, places[k].0, places[k].1 - raised)))
}

test "the support that would go is highlighted, under the pointer or the mark, and not in a drag" {
  set_time_limit(12m)
  tab = open_page()
  scrub(tab, 0)
  point_at_mm(tab, 29, -12)
  expect highlighted_twigs(tab) == []
  tab.press("e")
  expect highlighted_twigs(tab) == [2] and is_pink(color_at_mm(tab, 40, -35.5))
  tab.pointer_down()
  point_at_mm(tab, -27, 4)
  expect highlighted_twigs(tab) == []
  tab.pointer_up()
  expect highlighted_twigs(tab) == [1]
  tab.hover("Help")
  expect highlighted_twigs(tab) == []

  press_keys(tab, "shift+left shift+left shift+up shift+up")
  expect highlighted_twigs(tab) == [1]
  press_keys(tab, "shift+right")
  expect highlighted_twigs(tab) == []
}

test "the highlight keeps up with a scene or a view that changes under a pointer that's still" {
  set_time_limit(12m)
  tab = open_page()
  scrub(tab, 0)
  tab.click("Erase")

  // The second twig grows out of the bough here.
  drag(tab, [(-24, 22.5)])
  expect kept_scene(tab) == part_of(:fork, [0, 1, 2]) and highlighted_twigs(tab) == [1]
  tab.press("ctrl+z")
  expect highlighted_twigs(tab) == [3]

  tab.click("Move")
  drag(tab, [(0, 0), (20, 0)])
  tab.click("Erase")
  tab.click("Whole scene")
  point_at_mm(tab, 29, -12)
  wait(3s)
  expect highlighted_twigs(tab) == [2]
  click(tab)
  expect kept_scene(tab) == part_of(:fork, [0, 1, 3])
}

test "erasing the bough that pressed the fork's cocoon gives a better one, and Undo brings it back" {
  set_time_limit(12m)
  tab = open_page()

  // This holds the view before it can glide off to the reel, with the table raised by 10 mm.
  tab.click("Move")
  tab.click("Reel")
  drag(tab, [(0, 10), (0, 0)])
  scrub(tab, 1000)
  expect status(tab) == says.fork_reeled
  tab.click("Erase")
  point_at_mm(tab, -45, 20)
  expect highlighted_twigs(tab, raised: 10) == [3]

  drag(tab, [(-45, 20)])
  expect kept_scene(tab) == part_of(:fork, [0, 1, 2])
  expect status(tab) == says.rigging and tab.is_visible("Pause")
  draw(tab)
  expect is_cloth(color_at_mm(tab, -44, 19.5)) and is_brown(color_at_mm(tab, 29, -22.5))
  expect reeled_to_the_end(tab)
    == "Reeled 564.9 m in 1 length. That's 23.7 m more than the last cocoon."

  tab.click("Undo")
  wait(5s)
  expect kept_scene(tab) == Example.fork.scene()
  expect status(tab) == "Reeled 541.2 m in 3 lengths. That's 23.7 m less than the last cocoon."
}
