// Whether the worm begins again after an erasing, and how it carries on if not.
import sim { always }
import test_tabs { BrowserTab, wait }
import ../scene { Example }
import ../trials { Bystander, Slipped, closed_box, part_of }
import ./colors { is_brown, is_cloth }
import ./says
import ./sighting { click, color_at_mm, colors_around, drag, point_at_mm }
import ./tab { draw, figures, kept_scene, open_page, press_keys, reload, scrub, status, two_frames }

with test_tabs

// Drags the table so that the place (70, -40) is where (30, -10) was, and draws a twig across it.
fn draw_far_twig(tab: BrowserTab) {
  tab.click("Move")
  drag(tab, [(40, -20), (0, 10)])
  tab.click("Twig")
  drag(tab, [(20, -10), (40, -10)])
  expect kept_scene(tab) == Bystander.unnoticed.scene()
}

// Has Erase take what's at a place, and returns the figures of each frame in the next five seconds.
fn frames_after_erasing(tab: BrowserTab, x: F64, y: F64) -> List<List<Text>> {
  tab.click("Erase")
  point_at_mm(tab, x, y)
  click(tab)
  var frames: List<List<Text>> = [figures(tab)]
  for _ in 0..50 {
    wait(100ms)
    frames.push(figures(tab))
  }

  frames
}

// The view is held where it is, before it can glide off to the reel.
fn reel_in_place(tab: BrowserTab, notch: Int) {
  tab.click("Move")
  tab.click("Reel")
  drag(tab, [(0, 10), (10, 10), (0, 10)])
  scrub(tab, notch)
}

test "the worm begins again just if silk laid so far is tied to the support, or any when reeling" {
  set_time_limit(12m)
  tab = open_page()
  tab.click("Erase")

  // The thread is first tied to this twig 518 mm along, and the page opened far beyond that.
  for (notch, thread) in [(95, "0.51 m"), (96, "0.01 m")] {
    scrub(tab, notch, waits: two_frames)
    drag(tab, [(29, -12)])
    expect kept_scene(tab) == part_of(:fork, [0, 1, 3])
    expect figures(tab)[0] == thread and tab.is_visible(if notch == 95 { "Play" } else { "Pause" })
    tab.click("Undo")
  }

  reel_in_place(tab, 95)
  tab.click("Erase")
  drag(tab, [(29, -12)])
  expect kept_scene(tab) == part_of(:fork, [0, 1, 3])
  expect status(tab) == says.rigging and figures(tab)[0] == "0.01 m"
}

test "a worm that's let out of too small a box starts from its beginning, playing or paused" {
  set_time_limit(12m)
  tab = open_page(storage: :keeping(closed_box(6, 6).scene()))
  expect status(tab) == says.stranded
  is_paused = each(true, false)
  if is_paused { scrub(tab, 500, waits: two_frames) }
  tab.click("Erase")
  drag(tab, [(0, 6)])
  expect status(tab) == says.rigging
  expect figures(tab)[0] == (if is_paused { "0.00 m" } else { "0.01 m" })
  expect tab.is_visible("Play") == is_paused
}

test "a twig outside a box that's closed by hand has no silk on it, so erasing it keeps my place" {
  set_time_limit(12m)
  tab = open_page(storage: :keeping(Slipped.at_both_joints.scene()))
  scrub(tab, 500)
  expect tab.is_enabled("Reel")
  press_keys(tab, "e {"shift+left left ".repeat(3)}shift+up up up up up up")
  expect tab.is_visible("The mark is at -33, -12 mm.")
  tab.press("enter")
  always(() => figures(tab)[0] == "75.0 m", () => wait(2s))
  expect kept_scene(tab).supports == Slipped.at_both_joints.scene().supports[1..]
}

test "erasing a twig with no silk on it leaves a paused worm and its work just as they were" {
  set_time_limit(12m)
  tab = open_page()
  draw_far_twig(tab)
  scrub(tab, 500)
  before = figures(tab)
  expect before[0] == "75.0 m"
  draw(tab, time: 100ms)
  cocoon = colors_around(tab, -37, 28)[..21].map(color => color.r)
  expect is_brown(color_at_mm(tab, 25, -10)) and cocoon.count(red => red > 150) >= 3

  tab.click("Erase")
  drag(tab, [(30, -10)])

  // The first look is at the old work, and the second is after the new has taken over.
  for _ in 0..2 {
    draw(tab, time: 100ms)
    expect is_cloth(color_at_mm(tab, 25, -10))
    now = colors_around(tab, -37, 28)[..21]
    expect cocoon.size.all_below(k => (now[k].r - cocoon[k]).abs() < 12)
    wait(1s)
  }

  tab.click("Undo")
  expect kept_scene(tab) == Bystander.unnoticed.scene()
  scrub(tab, 0)
  scrub(tab, 500)
  expect frames_after_erasing(tab, 30, -10).all(frame => frame == before)
  expect kept_scene(tab) == Example.fork.scene() and tab.is_visible("Play")
}

test "a worm that's playing plays on through an erasing, and Thread never falls" {
  set_time_limit(12m)
  tab = open_page()
  draw_far_twig(tab)
  scrub(tab, 500)
  tab.click("Play")
  wait(25s)
  before = figures(tab)
  lengths = ([before] + frames_after_erasing(tab, 30, -10)).map(
    frame => frame[0].replace(" m", "").to_float() else panic("it's a length")
  )
  expect kept_scene(tab) == Example.fork.scene() and tab.is_visible("Pause")

  // By now it lays over 0.1 m in each frame, and hasn't been slowed.
  expect lengths[0] > 75 and lengths[1] == lengths[0]
  for k in 2..lengths.size { expect 0 < lengths[k] - lengths[k - 1] < 0.5 }
}

test "a reeling carries on through an erasing, and is compared with no cocoon that wasn't finished" {
  set_time_limit(12m)
  tab = open_page()
  draw_far_twig(tab)
  reel_in_place(tab, 800)
  midway: List<Text> = ["278.4 m", "28.8 m", "292.8 m", "252.9 m"]
  if each(true, false) {
    expect frames_after_erasing(tab, 30, -10).all(frame => frame == midway)
  } else {
    // The old cocoon is still on show when the slider gets to the end.
    tab.click("Erase")
    drag(tab, [(30, -10)])
  }

  expect kept_scene(tab) == Example.fork.scene() and tab.is_visible("Play")
  scrub(tab, 1000, waits: two_frames)
  always(() => status(tab) == says.fork_reeled, () => wait(5s))
}

test "if an erasing changes the thread, what's shown soon is what a reload would show" {
  set_time_limit(12m)
  tab = open_page(storage: :keeping(Bystander.changes_thread.scene()))
  notch = each(500, 1000)
  scrub(tab, notch)
  (before, said) = (figures(tab), status(tab))
  frames = frames_after_erasing(tab, 0, -32)
  expect frames.all(frame => frame[0] == before[0]) and status(tab) == said
  expect frames[50] != before

  reload(tab)
  scrub(tab, notch)
  expect figures(tab) == frames[50] and kept_scene(tab) == Bystander.changes_thread.tidied()
}

test "if an erasing leaves only a sheet, the reeling ends and the sheet is finished" {
  set_time_limit(12m)
  tab = open_page(storage: :keeping(Bystander.makes_oval.scene()))
  reel_in_place(tab, 800)
  before = figures(tab)
  frames = frames_after_erasing(tab, -37, -3)
  expect frames.all(frame => frame == before or frame[0] == "600.0 m")
  expect status(tab) == says.finished_sheet and tab.is_disabled("Reel")
  tab.click("Undo")
  wait(5s)
  expect figures(tab) == before
}
