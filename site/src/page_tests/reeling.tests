// The figures and the status of a reeling, and what starts and ends one.
import test_tabs { becomes_true, css, wait }
import ../trials { roomy_box, with_twig }
import ./says
import ./sighting { drag }
import ./tab {
  figures, figures_at_30_m, load, open_page, press_keys, reel, reload, scrub, status, two_frames,
}

with test_tabs

const fork_at_75_m: List<Text> = ["46.2 m", "28.8 m", "525.0 m", "20.7 m"]

test "the fork is finished and reeled, and the slider and the keys act on the reeling" {
  set_time_limit(12m)
  tab = open_page()
  tab.press("r")
  wait(200ms)
  expect status(tab) == "Finishing the cocoon first."
  expect becomes_true(5s, () => status(tab) == says.scaffold_to_waste)
  expect tab.texts(css(".figures dt")) == ["Reeled", "Waste", "Left", "Longest"]
  expect figures(tab) == ["0.00 m", "0.00 m", "600.0 m", "0.00 m"]
  scrub(tab, 500, waits: two_frames)
  expect figures(tab) == fork_at_75_m and status(tab) == says.silk_to_reel

  for notch in [1000, 995] {
    scrub(tab, notch, waits: two_frames)
    expect figures(tab) == ["541.2 m", "28.8 m", "30.0 m", "515.7 m"]
    expect status(tab) == says.fork_reeled
    expect tab.value("Follow the thread") == "984"
    expect tab.attribute("Follow the thread", "aria-valuetext") == "570.0 m"
  }

  press_keys(tab, ". . ,")
  expect status(tab) == says.silk_to_reel
  press_keys(tab, "k")
  expect status(tab) == says.fork_reeled

  tab.click("Slow")
  tab.click("Play again")
  wait(10s)
  tab.click("Pause")
  wait(1s)
  expect figures(tab) == ["0.00 m", "0.26 m", "599.7 m", "0.00 m"]
  tab.click("From the beginning")
  wait(1s)
  expect figures(tab) == ["0.00 m", "0.03 m", "600.0 m", "0.00 m"]

  tab.press("?")
  expect tab.is_visible("Reeling") and tab.is_visible("Reel the cocoon, or put it back")
}

test "the scaffold ends at the same place on the slider, whether it's being spun or reeled" {
  set_time_limit(12m)
  tab = open_page(across: 1100, down: 720, storage: :keeping(roomy_box.scene()))
  scrub(tab, 204)
  expect figures(tab)[0] == "5.09 m" and status(tab) == says.rigging
  scrub(tab, 205)
  expect figures(tab)[..2] == ["5.17 m", "2"]

  reel(tab)
  scrub(tab, 204, waits: two_frames)
  expect status(tab) == says.scaffold_to_waste
  scrub(tab, 205, waits: two_frames)
  expect figures(tab)[..2] == ["0.06 m", "5.11 m"]
  scrub(tab, 1000, waits: two_frames)
  expect figures(tab)[1] == "5.11 m"
}

test "with a sheet or no cocoon, Reel is disabled and says why, and R does nothing" {
  set_time_limit(12m)
  tab = open_page()
  (sheet, nothing) = (says.no_reeling_a_sheet, "There's no cocoon to reel.")
  expect tab.is_enabled("Reel") and not tab.is_visible(nothing)
  for (scene, why) in [("Lone twig", sheet), ("Too tight a gap", sheet), ("Empty table", nothing)] {
    load(tab, scene)
    before = figures_at_30_m(tab)
    press_keys(tab, "r")
    expect tab.is_disabled("Reel") and tab.is_visible(why)
    expect [status(tab)] + figures(tab) == before
  }

  tab.click("Box")
  drag(tab, [(-6, -6), (0, 0), (6, 6)])
  drag(tab, [(6, 6), (0, 0), (-6, -6)])
  drag(tab, [(0, 0)])
  press_keys(tab, "r")
  expect tab.is_disabled("Reel") and tab.is_visible(nothing)
  expect status(tab) == says.stranded
}

test "each cocoon is compared with the last that was reeled to its end, by scrubbing or playing" {
  set_time_limit(12m)
  tab = open_page()
  reel(tab)
  scrub(tab, 1000, waits: two_frames)
  load(tab, "Corner of a box")
  reel(tab)
  scrub(tab, 983, waits: two_frames)

  load(tab, "Narrow cell")
  reel(tab)

  // Getting to the end a second time mustn't have it compared with itself.
  for _ in 0..2 {
    scrub(tab, 500, waits: two_frames)
    expect figures(tab) == ["0.00 m", "75.0 m", "525.0 m", "0.00 m"]
    expect status(tab) == "A short length is going to waste."
    scrub(tab, 800, waits: two_frames)
    expect figures(tab) == ["166.3 m", "140.9 m", "292.8 m", "166.3 m"]
    expect status(tab) == says.silk_to_reel
    scrub(tab, 1000, waits: two_frames)
    expect status(tab) == says.cell_reeled_after_fork
  }

  load(tab, "Crossed twigs")
  scrub(tab, 1000)
  spun = [status(tab)] + figures(tab)
  load(tab, "Empty table")
  load(tab, "Crossed twigs")
  tab.click("Reel")
  wait(55s)
  expect figures(tab) == ["554.3 m", "15.7 m", "30.0 m", "543.6 m"]
  expect status(tab) == "Reeled 554.3 m in 2 lengths. That's 125.1 m more than the last cocoon."
  scrub(tab, 200, waits: two_frames)
  expect figures(tab) == ["0.00 m", "4.80 m", "595.2 m", "0.00 m"]

  tab.click("Reel")
  wait(200ms)
  expect [status(tab)] + figures(tab) == spun and tab.is_visible("Play again")
}

test "a change ends the reeling, Undo and Redo bring back what was going on, and a reload spins" {
  set_time_limit(12m)
  tab = open_page()
  reel(tab)
  scrub(tab, 500, waits: two_frames)
  drag(tab, [(50, 18), (30, 18), (10, 18)])
  expect status(tab) == says.rigging
  expect tab.texts(css(".figures dt")) == ["Thread", "Figure eights", "Evenness"]
  with_twig = figures_at_30_m(tab)

  tab.click("Undo")
  wait(8s)
  expect figures(tab) == fork_at_75_m
  tab.click("Redo")
  wait(1s)
  expect [status(tab)] + figures(tab) == with_twig

  tab.click("Undo")
  reload(tab)
  expect figures(tab)[0] == "17.8 m" and figures(tab).size == 3
}

test "a reeling that was playing goes on after Undo, whatever scene came between" {
  set_time_limit(12m)
  tab = open_page()
  reel(tab)
  scrub(tab, 500, waits: two_frames)
  tab.click("Slow")
  tab.click("Play")
  for scene in ["Mulberry fork", "Lone twig"] {
    load(tab, scene)
    expect status(tab) == says.rigging
    tab.click("Undo")
    expect becomes_true(5s, () => tab.is_visible("Reeled"))
    expect figures(tab) == fork_at_75_m and tab.is_visible("Pause")
  }

  wait(4s)
  expect figures(tab)[0] == "46.3 m"
}
