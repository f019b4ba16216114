// Undo and Redo, while the worm spins.
import shading { vec2 }
import test_tabs { wait }
import ./colors { is_brown, is_cloth, is_ivory }
import ./says
import ./sighting { color_at_mm, colors_around, drag }
import ./tab { draw, figures, kept_scene, load, open_page, press_keys, scrub, status }

with test_tabs

test "a worm with nothing in reach waits, and Undo goes back to the work that was under way" {
  set_time_limit(12m)
  tab = open_page()
  expect tab.is_disabled("Undo")
  scrub(tab, 400)
  load(tab, "Empty table")
  drag(tab, [(10, 10)])
  draw(tab)
  expect status(tab) == says.stranded
  expect colors_around(tab, 10, 10).count(is_ivory) >= 5

  tab.click("Undo")
  tab.click("Undo")
  tab.click("Pause")
  wait(1s)
  expect figures(tab)[0] == "38.4 m" and tab.is_disabled("Undo")
}

test "two stray clicks in quick succession can each be undone, with none of the work lost" {
  set_time_limit(12m)
  tab = open_page()
  scrub(tab, 990)
  for _ in 0..2 {
    drag(tab, [(0, 8)])
    tab.click("Undo")
  }

  wait(5s)
  expect figures(tab)[0].starts_with("582.")
}

test "Redo brings back an undone twig, with the worm where it was left, until there's a new change" {
  set_time_limit(12m)
  tab = open_page()
  expect tab.is_disabled("Redo")
  drag(tab, [(50, 18), (30, 18), (10, 18)])
  scrub(tab, 500)
  left = figures(tab)
  expect left[0] == "75.0 m"

  tab.click("Undo")
  draw(tab)
  expect is_cloth(color_at_mm(tab, 46, 18))
  tab.click("Redo")
  wait(5s)
  draw(tab)
  expect is_brown(color_at_mm(tab, 46, 18))
  expect figures(tab) == left and tab.is_disabled("Redo")

  for keys in ["ctrl+shift+z", "meta+shift+z"] {
    tab.click("Undo")
    wait(300ms)
    tab.press(keys)
    wait(5s)
    expect figures(tab) == left and tab.is_disabled("Redo")
  }

  tab.click("Undo")
  expect tab.is_enabled("Redo")
  drag(tab, [(50, 14), (30, 14), (10, 14)])
  expect tab.is_disabled("Redo")
}

test "a worm that was at work when its scene was undone goes on after Redo" {
  set_time_limit(12m)
  tab = open_page()
  load(tab, "Lone twig")
  scrub(tab, 250)
  tab.click("Play")
  tab.click("Undo")
  scrub(tab, 100)
  tab.click("Redo")
  wait(2s)
  expect figures(tab)[0].starts_with("9.4") and tab.is_visible("Pause")
}

test "Undo goes back just 100 steps" {
  set_time_limit(12m)
  tab = open_page(across: 1100, down: 720)
  press_keys(tab, "w{" right enter".repeat(101)}")
  expect kept_scene(tab).worm == vec2(101, 3)
  for _ in 0..100 {
    expect tab.is_enabled("Undo")
    tab.press("ctrl+z")
  }

  expect tab.is_disabled("Undo") and kept_scene(tab).worm == vec2(1, 3)
}
