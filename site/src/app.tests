// Opening the page, and README.md's example. Its other tests are in page_tests/, by subject.
import test_tabs { open_tab, wait }
import ./page_tests/colors { is_brown, is_cloth, is_green, is_ivory }
import ./page_tests/says
import ./page_tests/sighting { color_at_mm, colors_around }
import ./page_tests/tab {
  draw, figures, forecast_on, kept_scene, load, open_page, press_keys, reeled_to_the_end, scrub,
  status,
}
import ./trials { roomy_box }

with test_tabs

test "the first screen has a worm among twigs and leaves, on an indigo cloth" {
  set_time_limit(12m)
  tab = open_page()
  wait(1s)
  draw(tab)
  expect is_cloth(color_at_mm(tab, 50, 30))
  expect is_brown(color_at_mm(tab, -45, 29.5))
  expect 4 <= colors_around(tab, 0, 7).count(is_ivory) <= 16
  expect is_green(color_at_mm(tab, 40, -35.5))
}

test "when the GPU is lost and comes back, the work is where it was left" {
  set_time_limit(12m)
  tab = open_page()
  scrub(tab, 400)
  tab.lose_gpu()
  wait(10s)
  draw(tab)
  expect figures(tab)[0] == "38.4 m"
  expect colors_around(tab, 3, 7).count(is_cloth) < 4
}

test "a browser without a GPU is told what it needs" {
  tab = open_tab("/")
  wait(100ms)
  expect tab.is_visible("This page needs WebGPU.")
}

test "README.md's example runs as it's shown" {
  set_time_limit(48m)
  tab = open_page(across: 1100, down: 720)
  load(tab, "Empty table")
  press_keys(tab, "b {"shift+left ".repeat(3)}{"shift+down ".repeat(3)}up up up enter")
  expect tab.is_visible("The mark is at -30, 30 mm.")
  press_keys(tab, "{"shift+right ".repeat(6)}{"shift+up ".repeat(6)}enter enter")
  press_keys(tab, "{"shift+left ".repeat(6)}{"shift+down ".repeat(6)}enter")
  press_keys(tab, "w{" shift+right".repeat(3)}{" shift+up".repeat(3)}")
  expect tab.is_visible("The mark is at 0, 0 mm.") and forecast_on(tab) == says.oval_here
  tab.press("enter")
  expect kept_scene(tab) == roomy_box.scene()

  scrub(tab, 1000)
  expect status(tab) == says.finished_oval and figures(tab) == ["600.0 m", "29,098", "96%"]
  tab.press("r")
  wait(1m)
  expect status(tab) == "Reeled 564.9 m in 1 length."
  expect figures(tab) == ["564.9 m", "5.11 m", "30.0 m", "564.9 m"]

  load(tab, "Narrow cell")
  expect reeled_to_the_end(tab) == "{says.cell_reeled} That's 135.8 m less than the last cocoon."
}
