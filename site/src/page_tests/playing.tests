// Playing, pausing and scrubbing.
import test_tabs { wait }
import ./says
import ./sighting { drag }
import ./tab { figures, load, open_page, scrub, status }

with test_tabs

test "it plays, pauses, holds where it's scrubbed to, and can keep to a real worm's pace" {
  set_time_limit(12m)
  tab = open_page()
  expect status(tab) == says.closing_oval
  scrub(tab, 250)
  expect figures(tab)[0] == "9.38 m"

  tab.click("Slow")
  tab.click("Play")
  wait(10s)
  tab.click("Pause")
  expect figures(tab)[0] is "9.63 m" | "9.64 m"

  tab.click("Slow")
  tab.click("Play")
  wait(10s)
  tab.click("Pause")
  expect figures(tab)[0] == "10.2 m"
  wait(2s)
  expect figures(tab)[0] == "10.2 m"

  tab.click("From the beginning")
  wait(1s)
  expect figures(tab)[0] == "0.05 m"
}

type Control = draw_twig | load_scene | step_on | step_back | play

test "while the worm is catching up, each control goes by the moment that was asked for" {
  set_time_limit(12m)
  tab = open_page()
  tab.type("Follow the thread", "900")
  expect not figures(tab)[0].starts_with("437.")
  control = Control.all[each(0..Control.all.size)]
  match control {
    :draw_twig => drag(tab, [(-45, 12), (45, 12)])
    :load_scene => load(tab, "Lone twig")
    :step_on => tab.press(".")
    :step_back => tab.press(",")
    :play => tab.press("k")
  }

  if control is :draw_twig | :load_scene { tab.click("Undo") }
  wait(4s)
  expect figures(tab)[0].starts_with("437.")
}

test "one step back from a finished cocoon is a step along its thread" {
  set_time_limit(12m)
  tab = open_page()
  scrub(tab, 1000)
  tab.press(",")
  wait(200ms)
  expect status(tab) == says.closing_oval
}
