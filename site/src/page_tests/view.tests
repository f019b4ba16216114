// Which part of the table is shown: moving it, Close up, and Whole scene.
import shading { direction, vec2 }
import test_tabs { BoundingBox, BrowserTab, css, wait }
import ../rules/thread { supply }
import ../scene { Example, Scene }
import ../support { Support }
import ../trials { Bystander, spun_to, wall_of }
import ./colors { is_brown, is_cloth, is_ivory }
import ./says
import ./sighting { Sighting, click, color_at_mm, colors_around, drag, point_at_mm }
import ./tab {
  Storage, catching_up, draw, figures, kept_scene, load, open_page, press_keys, reel,
  reeled_to_the_end, reload, scrub, status, two_frames,
}

with test_tabs

test "the table can be dragged and pinched without drawing on it, and then put back" {
  set_time_limit(12m)
  tab = open_page()
  load(tab, "Lone twig")
  scrub(tab, 0)
  tab.click("Move")
  drag(tab, [(0, -20), (0, -10), (0, 0)])
  draw(tab)
  expect is_brown(color_at_mm(tab, -44, 34)) and is_cloth(color_at_mm(tab, -44, 14))

  tab.click("Whole scene")
  tab.click("Twig")
  wait(3s)
  tab.finger_down(css("canvas"), 220, 240)
  tab.finger_down(css("canvas"), 420, 240, finger: 2)
  tab.finger_move(css("canvas"), 270, 240)
  tab.finger_move(css("canvas"), 370, 240, finger: 2)
  tab.finger_up()
  tab.finger_up(finger: 2)
  draw(tab)
  expect is_brown(color_at_mm(tab, -22, 8.5)) and is_cloth(color_at_mm(tab, -44, 14))
  expect figures(tab)[0] == "0.00 m"
}

test "a close-up keeps the worm's head in the middle" {
  set_time_limit(12m)
  tab = open_page()
  scrub(tab, 100)
  tab.click("Close up")
  wait(8s)
  draw(tab)
  head = color_at_mm(tab, 0, 3)
  expect not is_cloth(head) and head.r > head.b
  expect colors_around(tab, 0, 3).count(is_ivory) >= 4
}

test "a worm that's far from the middle of the table can be found again, and looked at closely" {
  set_time_limit(12m)
  tab = open_page()
  load(tab, "Empty table")
  tab.click("Move")
  drag(tab, [(50, 10), (0, 10), (-50, 10)])
  tab.click("Silkworm")
  drag(tab, [(50, 10)])
  tab.click("Whole scene")
  wait(3s)
  draw(tab)
  expect colors_around(tab, 0, 3).count(is_ivory) >= 5

  tab.scroll_by(css("canvas"), 0, -20)
  draw(tab)
  expect colors_around(tab, 0, 3).count(is_ivory) >= 5
}

// Whether it shows the pupa, and all the silk after the scaffold.
fn shows_work_of(seen: Sighting, scene: Scene) -> Bool {
  var world = spun_to(scene, supply)
  world.rest(6)
  silk = wall_of(world.worm).map(bend => bend.at.mm().xy())
  silk.all(place => seen.shows(place, place)) and world.body.joints.size.all_below(k => {
    (joint, radius) = (world.body.joints[k].xy(), world.body.radius(k))
    seen.shows(joint - radius, joint + radius)
  })
}

// A worm that crawls 40 mm to a twig, in this direction, somewhere off the middle of the table.
fn far_crawl(heading: F32) -> Scene {
  (put, way) = (direction(heading * 3) * 70, direction(heading))
  twig = Support.twig([-35, 35].map(along => put + way * 42 + way.perpendicular() * F32(along)))
  Scene { supports: [twig], worm: put }
}

test "a view that already shows the worm's work is left as it is" {
  set_time_limit(12m)
  tab = open_page(across: 1100, down: 720)
  for example in Example.all {
    load(tab, example.title)
    scrub(tab, 400)
    expect Sighting.measured(tab).is_usual()
  }
}

// At 1100 by 720, this sheet clears the caption by a millimeter.
test "the view does move for a sheet whose last few loops would be under the caption" {
  set_time_limit(12m)
  scene = Example.tight_gap.scene()
  tab = open_page(across: 1066, down: 665, storage: :keeping(scene))
  wait(3s)
  seen = Sighting.measured(tab)
  expect shows_work_of(seen, scene) and not seen.is_usual()
}

test "Whole scene and a reload show a sheet that the worm crawled far to spin" {
  set_time_limit(12m)
  (across, down, from, to, put) = each(
    (1040, 780, vec2(-30, -15), vec2(30, -15), vec2(0, 28)),
    (390, 700, vec2(-15, -30), vec2(-15, 30), vec2(28, 0)),
  )

  // This leaves the twig on the table, in the view that Empty table has.
  storage = Storage.keeping(Scene { supports: [:twig([from, to])] })
  tab = open_page(across: across, down: down, has_touch: across == 390, storage: storage)
  load(tab, "Empty table")
  tab.click("Undo")
  wait(3s)
  point_at_mm(tab, put.x, put.y)
  click(tab)
  scene = kept_scene(tab)
  expect (scene.subject() - put).length() < 0.2 and Sighting.measured(tab).is_usual()

  scrub(tab, 1000)
  tab.click("Whole scene")
  expect tab.is_disabled("Whole scene") and shows_work_of(Sighting.measured(tab), scene)
  reload(tab)
  scrub(tab, 1000)
  expect tab.is_disabled("Whole scene") and shows_work_of(Sighting.measured(tab), scene)
}

test "on a phone that's held sideways, the page opens with the whole oval clear of the controls" {
  set_time_limit(12m)
  tab = open_page(across: 750, down: 342, has_touch: true)
  expect shows_work_of(Sighting.measured(tab), Example.fork.scene())
}

test "in any window, the page opens on all of the worm's work, and so does each of the Scenes" {
  set_time_limit(12m)
  windows = [(320, 568), (640, 300), (390, 700), (932, 430), (761, 661), (1100, 720)]
  k = each(0..6)
  scene = far_crawl(F32(k) * 1.1)
  tab = open_page(
    across: windows[k].0,
    down: windows[k].1,
    has_touch: k < 5,
    storage: :keeping(scene),
  )
  expect shows_work_of(Sighting.measured(tab), scene)
  for example in [Example.all[k % 4], Example.all[4 + k % 2]] {
    load(tab, example.title)
    scrub(tab, 1000)
    expect shows_work_of(Sighting.measured(tab), example.scene())
  }
}

test "a phone that's turned still shows the worm's work, unless the view has been moved" {
  set_time_limit(12m)
  scene = far_crawl(0)
  tab = open_page(across: 320, down: 568, has_touch: true, storage: :keeping(scene))
  tab.resize(640, 300)
  expect shows_work_of(Sighting.measured(tab), scene)
  tab.scroll_by(css("canvas"), 0, -200)
  tab.resize(320, 568)
  wait(300ms)
  expect tab.is_enabled("Whole scene")
}

test "the view stays where it is, even if an erasing moves the cocoon that's being reeled" {
  set_time_limit(12m)
  tab = open_page(storage: :keeping(Bystander.moves_oval.scene()))
  tab.resize(1100, 720)
  reel(tab)
  scrub(tab, 800, waits: two_frames)
  press_keys(tab, "e {"right ".repeat(5)}down down down down")
  wait(3s)
  expect tab.is_visible("The mark is at 5, 7 mm.")
  mark = tab.bounding_box(css(".mark"))
  tab.press("enter")
  wait(8s)
  expect kept_scene(tab) == Bystander.moves_oval.tidied() and figures(tab)[2] == "292.8 m"
  expect tab.bounding_box(css(".mark")) == mark
}

test "in a small window, the view stays where it is as an erasing adds to a reeling's status" {
  set_time_limit(12m)
  cell = Example.cell.scene()
  outside = Scene { ..cell, supports: cell.supports + [:twig([vec2(-5, -17), vec2(25, -17)])] }
  tab = open_page(across: 390, down: 700, storage: :keeping(outside))
  expect reeled_to_the_end(tab) == says.cell_reeled
  press_keys(tab, "e shift+up shift+up right")
  wait(3s)
  mark = tab.bounding_box(css(".mark"))
  tab.press("enter")
  wait(8s)
  expect status(tab).ends_with("That's the same as the last cocoon.") and kept_scene(tab) == cell
  expect tab.bounding_box(css(".mark")) == mark
}

// Where the mark is drawn once the view has settled. That tells one view from another, and unlike
// a measured Sighting it changes nothing.
fn mark_on_show(tab: BrowserTab) -> BoundingBox {
  press_keys(tab, "t left right")
  wait(catching_up)
  expect tab.is_visible("The mark is at 0, 3 mm.")
  tab.bounding_box(css(".mark"))
}

test "a reeling that Undo brings back has the view that it had" {
  set_time_limit(12m)
  tab = open_page(across: 1100, down: 720)
  reel(tab)
  scrub(tab, 500)
  reeling = mark_on_show(tab)
  load(tab, "Lone twig")
  expect mark_on_show(tab) != reeling
  tab.click("Undo")
  wait(catching_up)
  expect figures(tab)[0] == "46.2 m" and tab.is_visible("Play")
  expect tab.is_disabled("Whole scene") and mark_on_show(tab) == reeling
}

test "Undo doesn't bring the view back to a scene that's being spun, and Whole scene is enabled" {
  set_time_limit(12m)
  far = Scene { supports: [:corner(vec2(68, 17), vec2(130, -20))], worm: vec2(90, 0) }
  tab = open_page(across: 1100, down: 720, storage: :keeping(far))
  load(tab, "Lone twig")
  before = mark_on_show(tab)
  tab.click("Undo")
  expect mark_on_show(tab) == before and kept_scene(tab) == far and tab.is_enabled("Whole scene")
}
