import shading { vec2 }
import ../report { Report, meters, reeling_sentence }
import ../rules/card { Card }
import ../rules/thread { supply }
import ../ruler { crosses_a_box, fingerprint }
import ../scene { Example, Scene }
import ../support { Support, limbs_of }
import ../trials {
  HandBox, Slipped, Trial, corner, first_trials, reeled_to, spun_to, twig, world_of,
}
import ../world { World }

test "the scaffold is tied both to supports and to itself" {
  for example in Example.all {
    bends = spun_to(example.scene(), scaffold_silk).worm.thread.bends
    expect bends[bends.size - 1].spent >= scaffold_silk
    expect bends.count(bend => bend.hold is :support(_)) > 40
    expect bends.count(bend => bend.hold is :silk(_)) > 40
  }
}

test "silk is tied to both walls of a corner, and goes through neither" {
  bends = spun_to(Example.corner.scene(), 30_000_000).worm.thread.bends
  expect bends.any(bend => bend.hold == :support(0)) and bends.any(bend => bend.hold == :support(1))
  expect bends.all(bend => bend.at.x > -22_000 and bend.at.y < 17_000)
}

expect Worm.settle([], Vec2.zero(), 1) is none

fn gets_into_its_wall(supports: [Support], put: Vec2) -> Bool {
  var worm = Worm.settle(limbs_of(supports), put, 0) else return false
  worm.work_until(8_000_000)
  not worm.is_done and worm.spinner is not none
}

test "a worm with only a peg to hold on to spins a small sheet" {
  expect gets_into_its_wall([:corner(vec2(0, 0), vec2(0, 0))], vec2(0, 0))
}

test "a worm doesn't get stuck on or behind the walls of boxes" {
  origin = vec2(0, 0)
  expect gets_into_its_wall([:corner(vec2(0, 1), origin), :corner(origin, vec2(1, 0))], origin)
  expect gets_into_its_wall([:twig([origin, vec2(0, -1)]), :corner(vec2(8, -2), origin)], origin)
  expect gets_into_its_wall(
    [
      :twig([vec2(0, -22), vec2(0, -23)]),
      :corner(vec2(1, 0), vec2(1, 2)),
      :corner(vec2(19, 8), origin),
    ],
    vec2(1, 4),
  )
}

// The rules would all be kept by a worm that did nothing, so this checks that it gets on. It also
// checks that the walls which the thread is proved to miss are the ones that were drawn.
test "among any supports, a worm that can reach one gets well into its wall, through no box" (
  trial: Trial,
  seed: u8,
) {
  set_time_limit(6m)
  supports = trial.scene().supports
  if survey(limbs_of(supports), trial.put()) is none { return }
  worm = trial.spun(8, seed: seed) else panic("it has a site, but didn't start")
  expect not worm.is_done and worm.spinner is not none

  // The worm's own way counts too, from where it was put to its first fastening.
  places = [trial.put(), worm.site.center()] + worm.thread.bends.map(bend => bend.at.mm().xy())
  expect not crosses_a_box(places, supports)
}

test "no silk gets out of a box whose corners miss each other, if its walls overlap" {
  set_time_limit(2m)
  scene = each(Slipped.at_both_joints, Slipped.at_one_joint).scene()
  worm = spun_to(scene, 75_000_000).worm
  expect worm.site is :oval(_) and not worm.is_done
  expect worm.thread.bends.all(bend => bend.at.x.abs() < 20_000 and bend.at.y.abs() < 14_000)
}

test "a worm doesn't get out of such a box to spin an oval" {
  expect World.of(Slipped.small.scene())?.worm.site.center() is none
}

test "a worm that's put in any closed box stays in it, and so does all of its silk" (seed: u16) {
  set_time_limit(6m)
  box = HandBox.drawn(seed)
  site = survey(limbs_of(box.scene.supports), Trial.boxed(seed).put()) else return
  expect box.holds(site.center())
  worm = Trial.boxed(seed).spun(8, seed: seed) else panic("it has a site, but didn't start")
  expect not worm.is_done and worm.spinner is not none
  expect worm.thread.bends.all(bend => box.holds(bend.at.mm().xy()))
}

test "silk still goes through a real gap between two corners, and reels as it always has" {
  set_time_limit(4m)
  supports = [
    twig((-35, -10), (-10, -32)), corner((-20, 14), (14, -8)), corner((20, -14), (-14, 8)),
  ]
  world = reeled_to(Scene { supports, worm: vec2(0, 0) }, 570_000_000)
  on_twig = supports[0].limbs().size
  expect world.worm.thread.bends.any(bend => bend.hold is :support(rod) and rod < on_twig)
  expect reeling_sentence(world.tally()) == "Reeled 537.3 m in 2 lengths."
}

// No scene is known to stop a worm, so this one's first fastening is shut in a box 0.2 mm across.
pub fn caged_worm() -> Worm {
  worm = world_of(Example.fork.scene()).worm
  first = worm.thread.bends[0]
  :support(rod) = first.hold else panic("a thread starts on a support")
  corners = [(-100, -100), (100, -100), (100, 100), (-100, 100)].map(((x, y)) => Point {
    x: first.at.x + x,
    y: first.at.y + y,
  })

  cards = List.filled_by(4, k => Card { from: corners[k], to: corners[(k + 1) % 4] })
  thread = Thread.start(Berth { ..worm.thread.berth, cards }, rod, first.at)
  Worm { ..worm, thread: thread else panic("it has started there before") }
}

// A worm that has given up this far into its wall.
pub fn tired_worm(spent: Int) -> Worm {
  var worm = world_of(Example.fork.scene()).worm
  worm.work_until(spent)
  Worm { ..worm, setbacks: patience + 1, is_done: true }
}

test "a worm that can get nowhere gives up after 301 tries in a row, and then tries no more" {
  var worm = caged_worm()
  worm.work_until(scaffold_silk)

  // The box is open at the top, so it can lay a line or two straight up and back.
  expect worm.has_given_up() and worm.setbacks == 301 and worm.thread.end().spent < 10_000
  moves = worm.moves
  worm.work_until(scaffold_silk)
  expect worm.is_done and worm.moves == moves
}

fn without_boxes(scene: Scene) -> Scene {
  Scene { ..scene, supports: scene.supports.filter(support => support is :twig(_)) }
}

// A scene is kept without its thread, so a change to how the worm spins changes people's work.
test "ovals, and sheets with no box, have the threads that they've always had" {
  set_time_limit(4m)
  scenes = first_trials(24).map(trial => trial.scene())
  ovals = scenes.filter(scene => World.of(scene)?.worm.site is some(:oval(_)))
  expect ovals.map(scene => fingerprint(spun_to(scene, 12_000_000).worm.thread))
    == [583664, 938530, 889382, 877038, 69849, 605547, 842, 448074, 422508, 44433]

  sheets = scenes.map(without_boxes).filter(scene => World.of(scene)?.worm.site is some(:sheet(_)))
  expect sheets.map(scene => fingerprint(spun_to(scene, 12_000_000).worm.thread))
    == [639684, 275937, 427118, 65239, 865300, 388926, 46301, 680397, 879251, 547744, 95768]
}

test "an oval in a box that's closed by hand has the thread that it's always had" {
  set_time_limit(4m)
  world = reeled_to(Slipped.at_both_joints.scene(), supply)
  expect Report.of(world) is Report { eights: 29_113, evenness: 96, .. }
  expect reeling_sentence(world.tally()) == "Reeled 535.8 m in 2 lengths."
  expect world.tally().map(tally => meters(tally.longest)) == "517.2 m"
}

test "a sheet by a short wall, or in a box that's closed by hand, has the thread that it's always had" {
  set_time_limit(4m)
  (trial, eights, evenness) = each(
    (Trial.plotted([], [((-6, 10), (6, 10))], (0, 0)), 28_939, 86),
    (Trial.plotted([], [((-10, 10), (10, -9)), ((10, -10), (-9, 10))], (0, 0)), 32_775, 90),
  )

  report = Report.of(spun_to(trial.scene(), supply))
  expect report.stage == :finished_sheet and (report.eights, report.evenness) == (eights, evenness)
}
