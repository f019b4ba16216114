// The scene that the browser keeps through a reload.
import test_tabs
import ../playhead { silk_at_notch }
import ../report { Report }
import ../scene { Example }
import ../trials { spun_to }
import ./colors { is_brown, is_cloth, is_ivory }
import ./says
import ./sighting { color_at_mm, colors_around, drag }
import ./tab { draw, figures, figures_at_30_m, load, open_page, reload, scrub, status }

with test_tabs

test "a reload brings back the supports and the worm, and they make the same cocoon" {
  set_time_limit(12m)
  tab = open_page()
  load(tab, "Empty table")
  tab.click("Box")
  drag(tab, [(0, 20), (25, 0), (50, -25)])
  tab.click("Twig")
  drag(tab, [(-45, 12), (-30, 14), (-15, 12)])
  drag(tab, [(6, 0)])
  scrub(tab, 1000)
  (finished, before) = (status(tab), figures(tab))
  expect before[0] == "600.0 m"

  reload(tab)
  scrub(tab, 1000)
  expect status(tab) == finished and figures(tab) == before
  scrub(tab, 0)
  draw(tab)
  expect is_brown(color_at_mm(tab, -42, 12.4)) and not is_cloth(color_at_mm(tab, 45, 18.7))

  load(tab, "Empty table")
  reload(tab)
  expect status(tab) == says.no_worm
}

type Change = twig | box | worm | example | empty | undo | redo

test "whatever the last change was, a reload has the same thread, and so do Undo and Redo" {
  set_time_limit(12m)
  tab = open_page()
  load(tab, "Corner of a box")
  change = Change.all[each(0..Change.all.size)]
  drag(tab, [(30.3, -7.7), (31, 5), (27.1, 14.9)])
  before = figures_at_30_m(tab)
  match change {
    :twig => drag(tab, [(-15.2, 0.1), (-3, -4.4), (20.7, -9)])
    :box => {
      tab.click("Box")
      drag(tab, [(10.4, -9.3), (0, 0), (-20.1, 12.6)])
    }
    :worm | :undo | :redo => drag(tab, [(-30.7, 4.3)])
    :example => load(tab, "Crossed twigs")
    :empty => load(tab, "Empty table")
  }

  after = figures_at_30_m(tab)
  expect after != before
  if change is :undo | :redo {
    tab.click("Undo")
    expect figures_at_30_m(tab) == before
  }

  if change == :redo {
    tab.click("Redo")
    expect figures_at_30_m(tab) == after
  }

  reload(tab)
  expect figures_at_30_m(tab) == if change == :undo { before } else { after }
}

test "with nonsense for a kept scene, or no storage, the page opens on the fork and works" {
  set_time_limit(12m)
  has_storage = each(true, false)
  tab = open_page(storage: if has_storage { :holding("nonsense") } else { :full })
  fork = figures_at_30_m(tab)
  expect fork[2]
    == Report.of(spun_to(Example.fork.scene(), silk_at_notch(370))).eights.with_commas()
  load(tab, "Lone twig")
  expect figures_at_30_m(tab)[0] == says.laying_sheet
  expect tab.is_visible("This browser won't keep the scene, so a reload would lose it.")
    != has_storage
  tab.click("Undo")
  expect figures_at_30_m(tab) == fork
}

test "a scene that was kept far from the middle of the table is in view when the page opens" {
  set_time_limit(12m)
  tab = open_page(storage: :holding(`{"supports":[],"worm":{"x":150,"y":-90}}`))
  draw(tab)
  expect colors_around(tab, 0, 3).count(is_ivory) >= 5
}

test "two tabs each keep their own table, and the one that changed last is what's kept" {
  set_time_limit(12m)
  (first, second) = (open_page(), open_page())
  load(first, "Lone twig")
  sheet = figures_at_30_m(first)
  load(second, "Empty table")
  expect figures_at_30_m(first) == sheet
  reload(first)
  expect status(first) == says.no_worm
}
