// Scenes and windows for tests to try the worm in, and the worlds that the page makes of scenes.
import math { tau }
import random { Rng }
import shading { Vec2, direction, vec2 }
import ./framing { Area, Controls }
import ./rules/thread { Bend, Silk }
import ./scene { Example, Scene }
import ./support { Support, limbs_of }
import ./world { World }
import ./worm/chance { between }
import ./worm/worm { Worm }

// The world that the page starts with, for a scene in which the worm can begin.
pub fn world_of(scene: Scene) -> World { World.of(scene) else panic("the worm can begin") }

// A worm catches up by 15 m a frame, so it can spin all 600 m in this many.
const most_frames = 40

// Asks for a moment in frame after frame, as the page does, until that's shown or the work ends.
pub fn scrub_to(edit world: World, spent: Silk, ease: F32 = 1) {
  expect most_frames.any_below(_ => {
    world.show(spent, ease: ease)
    world.shown == spent or world.is_finished()
  })
}

pub fn spun_to(scene: Scene, spent: Silk) -> World {
  var world = world_of(scene)
  scrub_to(edit world, spent)
  world
}

// A cocoon that has been finished, and then had this much taken off.
pub fn reeled_to(scene: Scene, off: Silk) -> World {
  var world = world_of(scene)
  expect most_frames.any_below(_ => {
    world.reel(off)
    world.reeling is not none
  })

  world
}

// The bends of a worm's figure eights, of which there have to be some.
pub fn wall_of(worm: Worm) -> [Bend] {
  expect worm.spinner is not none
  worm.wall_bends()
}

pub type Spot = Int where -45 <= it <= 45
pub type Span = ((Spot, Spot), (Spot, Spot))

// A scene that's drawn from a seed is like one that a person would make. One that's plotted in
// whole millimeters has the odd cases, such as walls of no length or a worm right on top of one.
// One that's boxed has the worm in a HandBox.
pub type Trial =
  | example(Example)
  | drawn(seed: u16)
  | boxed(seed: u16)
  | plotted(twigs: List<Span>, corners: List<Span>, put: (Spot, Spot))

pub fn Trial.scene(self) -> Scene {
  match self {
    :example(example) => example.scene()
    :drawn(seed) => drawn_scene(seed)
    :boxed(seed) => HandBox.drawn(seed).scene
    :plotted(twigs, corners, put) => Scene {
      supports: twigs.map(((from, to)) => Support.twig([spot(from), spot(to)]))
        + corners.map(((apex, opposite)) => Support.corner(spot(apex), spot(opposite))),
      worm: spot(put),
    }
  }
}

pub fn Trial.put(self) -> Vec2 { @scene().worm else panic("each trial has a worm") }

// The worm once it has spent this many meters. It's none if it couldn't begin. Its thread is the
// page's, unless a test gives it another seed to try more threads than there are scenes.
pub fn Trial.spun(self, meters: Int, seed: Int? = none) -> Worm? {
  var worm = try if seed is some(other) {
    Worm.settle(limbs_of(@scene().supports), @put(), other)
  } else {
    World.of(@scene())?.worm
  }

  worm.work_until(meters * 1_000_000)
  worm
}

// The six scenes that the page offers, and then some drawn ones.
pub fn first_trials(drawn: u16) -> List<Trial> {
  Example.all.map(example => Trial.example(example))
    + List.filled_by(drawn, seed => Trial.drawn(u16(seed)))
}

// A closed box of this size in millimeters, with the worm in its middle.
pub fn closed_box(half_length: Spot, half_width: Spot) -> Trial {
  a: (Spot, Spot) = (-half_length, -half_width)
  b = (half_length, half_width)
  :plotted([], [(a, b), (b, a)], (0, 0))
}

// A closed box that presses nothing.
pub const roomy_box = Trial.plotted([], [((-30, 30), (30, -30)), ((30, -30), (-30, 30))], (0, 0))

fn spot(place: (Spot, Spot)) -> Vec2 { vec2(F32(place.0), F32(place.1)) }

// Up to six bent twigs, corners and closed boxes, anywhere on the table.
fn drawn_scene(seed: Int) -> Scene {
  var rng = random.new(seed), supports = List<Support>()
  middle = offset(edit rng, 250)
  for _ in 0..rng.between(1, 6) {
    at = middle + offset(edit rng, 40)
    match rng.below(8) {
      0 | 1 => supports.push(:corner(at, middle + offset(edit rng, 60)))
      2 => {
        (a, b) = (middle - half_a_box(edit rng), middle + half_a_box(edit rng))
        supports.extend([:corner(a, b), :corner(b, a)])
      }
      else => {
        way = direction(between(edit rng, 0, tau)) * between(edit rng, 3, 100)
        supports.push(:twig([at - way, at + offset(edit rng, 8), at + way]))
      }
    }
  }

  Scene { supports, worm: middle + offset(edit rng, 6) }
}

fn offset(edit rng: Rng, most: F32) -> Vec2 {
  vec2(between(edit rng, -most, most), between(edit rng, -most, most))
}

fn half_a_box(edit rng: Rng) -> Vec2 { vec2(between(edit rng, 4, 35), between(edit rng, 4, 16)) }

// A closed box as a hand would draw it, with the worm inside and twigs all round the outside. The
// outer faces of its walls are `half_size` from its middle.
pub data HandBox { scene: Scene, middle: Vec2, half_size: Vec2 }

// It's two corners, or five flat walls with two of them end to end.
pub fn HandBox.drawn(seed: Int) -> HandBox {
  var rng = random.new(seed)
  middle = offset(edit rng, 250).map(side => (side * 8).round() / 8)
  half = (half_a_box(edit rng) + 3).map(side => side.round())
  (a, b) = (middle - half, middle + half)
  (near, far) = (a + slips(edit rng), b - slips(edit rng))
  var supports: List<Support> = [:corner(a, far), :corner(b, near)], least = copy a
  if rng.chance(0.5) {
    (start, end, step) = (a + slips(edit rng), b - slips(edit rng), slips(edit rng))
    least.y += step.y.abs()
    supports = [
      :corner(vec2(start.x, a.y), vec2(middle.x, a.y)),
      :corner(vec2(middle.x + step.x, least.y), vec2(far.x, least.y)),
      :corner(vec2(b.x, near.y), vec2(b.x, end.y)),
      :corner(vec2(end.x, b.y), vec2(near.x, b.y)),
      :corner(vec2(a.x, far.y), vec2(a.x, start.y)),
    ]
  }

  ring = [vec2(-1, -1), vec2(1, -1), vec2(1, 1), vec2(-1, 1)].map(
    way => middle + way * (half + between(edit rng, 6, 28))
  )
  for k in 0..4 { supports.push(:twig([ring[k], ring[(k + 1) % 4]])) }

  // It's often put right beside a joint.
  share = (offset(edit rng, 0.9) + 0.5).map(side => side.clamp(0, 1))
  worm = least + 1.6 + (b - least - 3.2) * share
  HandBox { scene: Scene { supports, worm }, middle, half_size: half + 1.5 }
}

// How far two walls stop short of where they should. At 3 mm they only just touch their neighbors,
// and below 0 they run on past them.
fn slips(edit rng: Rng) -> Vec2 { (offset(edit rng, 3) + 1).map(side => min(side, 3)) }

pub fn HandBox.holds(self, place: Vec2) -> Bool {
  (place.x - @middle.x).abs() < @half_size.x and (place.y - @middle.y).abs() < @half_size.y
}

pub fn twig(from: (F32, F32), to: (F32, F32)) -> Support {
  :twig([vec2(from.0, from.1), vec2(to.0, to.1)])
}

pub fn corner(apex: (F32, F32), opposite: (F32, F32)) -> Support {
  :corner(vec2(apex.0, apex.1), vec2(opposite.0, opposite.1))
}

// Each of these boxes is closed, since its walls overlap, though their middle lines don't meet.
pub type Slipped = at_both_joints | at_one_joint | small

pub fn Slipped.scene(self) -> Scene {
  match self {
    :at_both_joints => Scene {
      supports: [
        twig((-35, -10), (-10, -32)), corner((-20, 14), (20, -13)), corner((20, -14), (-19, 14)),
      ],
      worm: vec2(0, 0),
    }
    :at_one_joint => Scene {
      supports: [
        twig((-30, 10), (-30, -30)), corner((-20, 14), (20, -11.5)), corner((20, -14), (-20, 14)),
      ],
      worm: vec2(-4, 0),
    }
    :small => Scene {
      supports: [
        twig((-35, 20), (-25, -20)), twig((-30, -20), (10, -18)), corner((-5, 15), (5, 6)),
        corner((5, 5), (-4, 15)),
      ],
      worm: vec2(-3, 7),
    }
  }
}

// In these scenes, no silk is ever fastened to the last support. The worm doesn't notice it, or
// picks other lines for it, or settles elsewhere for it, or spins an oval only because of it.
pub type Bystander = unnoticed | changes_thread | moves_oval | makes_oval

pub fn Bystander.scene(self) -> Scene {
  match self {
    :unnoticed => with_twig(Example.fork.scene(), (60, -40), (80, -40))
    :changes_thread =>
      with_twig(Scene { ..Example.brush.scene(), worm: vec2(0, 0) }, (0, -32), (0, -33))
    :moves_oval => with_twig(in_corner(-9, 14, -24), (5, 7), (5, 6))
    :makes_oval => with_twig(in_corner(-28, 15, -3.5), (-37, -6), (-37, -7))
  }
}

// The scene without that support.
pub fn Bystander.tidied(self) -> Scene {
  whole = @scene()
  Scene { ..whole, supports: whole.supports[..whole.supports.size - 1] }
}

fn in_corner(left: F32, bottom: F32, top: F32) -> Scene {
  Scene { supports: [:corner(vec2(left, bottom), vec2(40, top))], worm: vec2(0, 0) }
}

pub fn with_twig(scene: Scene, from: (F32, F32), to: (F32, F32)) -> Scene {
  Scene { ..scene, supports: scene.supports + [twig(from, to)] }
}

// An example with just these of its supports.
pub fn part_of(example: Example, supports: [Int]) -> Scene {
  whole = example.scene()
  Scene { ..whole, supports: supports.map(k => whole.supports[k]) }
}

pub type Side = Int where 300 <= it <= 3000

// Controls of a typical size, in a window that's low, narrow or neither.
pub fn controls_in(width: Side, height: Side) -> Controls {
  (x, y) = (F32(max(width, if height < 568 { 640 } else { 320 })), F32(height))
  (caption, toolbar, hints, dock) = if height < 568 {
    (area(6, 6, 205, 100), area(x - 430, 6, x - 6, 56), area(6, y - 130, 205, y - 60), y - 56)
  } else if x <= 760 {
    (area(6, 6, x - 6, 85), area(6, 90, 235, 185), area(6, y - 150, x - 6, y - 110), y - 105)
  } else {
    (
      area(22, 18, 310, 125),
      area(x - 430, 18, x - 22, 63),
      area(x / 2 - 185, y - 95, x / 2 + 185, y - 70),
      y - 62,
    )
  }

  Controls { window: vec2(x, y), caption, toolbar, hints, dock: area(6, dock, x - 6, y - 6) }
}

pub fn area(left: F32, top: F32, right: F32, bottom: F32) -> Area {
  Area { first: vec2(left, top), last: vec2(right, bottom) }
}

test "the boxed scenes lead to plenty of ovals, of sheets, and of worms with no room" {
  set_time_limit(2m)
  sites = List.filled_by(80, seed => Trial.boxed(u16(seed)).spun(0)?.site)
  expect sites.count(site => site is some(:oval(_))) >= 10
  expect sites.count(site => site is some(:sheet(_))) >= 10
  expect sites.count(site => site is none) >= 10
}

test "the drawn scenes lead to plenty of ovals, and plenty of sheets" {
  worms = first_trials(40).filter_map(trial => trial.spun(0))
  expect worms.count(worm => worm.site is :oval(_)) >= 15
  expect worms.count(worm => worm.site is :sheet(_)) >= 15
}
