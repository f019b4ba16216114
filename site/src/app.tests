// Opening the page, with a GPU and without. Its other tests are in page_tests/, by subject.
import test_tabs { open_tab, wait }
import ./page_tests/colors { is_brown, is_cloth, is_green, is_ivory }
import ./page_tests/sighting { color_at_mm, colors_around }
import ./page_tests/tab { draw, figures, open_page, scrub }

with test_tabs

test "the first screen has a worm among twigs and leaves, on an indigo cloth" {
  set_time_limit(12m)
  tab = open_page()
  wait(1s)
  draw(tab)
  expect is_cloth(color_at_mm(tab, 50, 30))
  expect is_brown(color_at_mm(tab, -45, 29.5))
  expect 4 <= colors_around(tab, 0, 7).count(is_ivory) <= 16
  expect is_green(color_at_mm(tab, 40, -35.5))
}

test "when the GPU is lost and comes back, the work is where it was left" {
  set_time_limit(12m)
  tab = open_page()
  scrub(tab, 400)
  tab.lose_gpu()
  wait(10s)
  draw(tab)
  expect figures(tab)[0] == "38.4 m"
  expect colors_around(tab, 3, 7).count(is_cloth) < 4
}

test "a browser without a GPU is told what it needs" {
  tab = open_tab("/")
  wait(100ms)
  expect tab.is_visible("This page needs WebGPU.")
}
