import ../ruler { chamber_of, gap, in_ball, rim_of }
import ../scene { Example }
import ../support { Support, limbs_of }
import ../trials { Trial, closed_box }
import ./worm { Worm }

fn site_of(example: Example) -> Site? {
  scene = example.scene()
  survey(limbs_of(scene.supports), try scene.worm)
}

// Two long twigs, this far apart, with the worm between them.
fn between_twigs(gap: F32) -> Site? {
  twigs = [-gap / 2, gap / 2].map(x => Support.twig([vec2(x, -90), vec2(x, 90)]))
  survey(limbs_of(twigs), vec2(0, 0))
}

test "supports around a roomy space allow an oval" {
  for example in [Example.fork, :corner, :brush, :cell] {
    expect site_of(example) is some(:oval(_))
  }
}

test "a lone twig, a flat wall or a tight gap allows only a sheet" {
  expect site_of(:lone_twig) is some(:sheet(_))
  expect site_of(:tight_gap) is some(:sheet(_))
  wall = Support.corner(vec2(-90, 12), vec2(90, 12))
  expect survey(wall.limbs(), vec2(0, 0))?.center() == vec2(0, 2.5)
}

test "a gap has to be wider than the worm's chamber and a wall on each side" {
  expect between_twigs(21) is some(:sheet(_))
  some(:oval(shell)) = between_twigs(23) else panic("there's room")
  expect shell.axis == vec2(0, 1)
}

test "a worm with nothing in reach has no site" {
  expect survey([], vec2(0, 0)) is none

  // Each twig is about 3.6 mm thick there.
  expect between_twigs(89) is none
  expect between_twigs(87) is not none
}

test "a worm doesn't go through a box's wall to find a better place" {
  corner = Support.corner(vec2(0, 0), vec2(90, -90)).limbs()
  expect survey(corner, vec2(8, -8)) is some(:oval(_))
  outside = survey(corner, vec2(18, 1)) else panic("the wall is within reach")
  expect outside is :sheet(_) and outside.center().y > 0
}

test "a worm that's boxed in too tightly for its body has no site" {
  (a, b) = (vec2(-30, -3), vec2(30, 3))
  expect survey(limbs_of([:corner(a, b), :corner(b, a)]), vec2(0, 0)) is none
}

test "no twig or wall is in the chamber, or near enough to leave no room for silk" (trial: Trial) {
  set_time_limit(6m)
  worm = trial.spun(0) else return
  chamber = chamber_of(worm.thread) else return
  rim = rim_of(chamber)
  for limb in limbs_of(trial.scene().supports) {
    (from, to) = (Vec3.of(limb.from, 0), Vec3.of(limb.to, 0))
    expect in_ball(chamber, from).length() > 1
    expect rim.all(place => gap(place, from, to) > limb.radius + 0.5)
  }
}

test "a worm shuffles no more than 15 mm to find room for an oval" (trial: Trial) {
  set_time_limit(6m)
  worm = trial.spun(0) else return
  chamber = chamber_of(worm.thread) else return
  expect (chamber.center.mm().xy() - trial.put()).length() < 15.002
}

// The gap between the twigs is just wide enough for an oval, which has to lie along its middle.
test "it shuffles the whole 15 mm if it has to, and spins a sheet if that's not enough" {
  limbs = limbs_of([-11.5, 11.5].map(x => Support.twig([vec2(F32(x), -90), vec2(F32(x), 90)])))
  some(:oval(shell)) = survey(limbs, vec2(15, 0)) else panic("there's room 15 mm away")
  expect shell.center.xy() == vec2(0, 0)
  expect survey(limbs, vec2(17.5, 0)) is some(:sheet(_))
}

// The claims about where a worm settles would hold of one that never did. Several boxes may leave
// it no room, so a corner is tried alone.
test "a worm begins just when some part of a support is inside the ring that shows its reach" (
  trial: Trial,
  heading: u8,
) {
  set_time_limit(6m)
  supports = trial.scene().supports
  twigs = limbs_of(supports.filter(support => support is :twig(_)))
  corner = supports.first_where(support => support is :corner(_, _))?.limbs() else []
  for limbs in [twigs, corner] {
    // It's carried away, in steps that shorten toward the edge of its reach, until it's beyond.
    var put = trial.put()
    while to_nearest_surface(limbs, put) < 42.01 {
      spare = 42 - to_nearest_surface(limbs, put)
      if spare > 0.01 { expect Worm.settle(limbs, put, 1) is not none }
      put += direction(F32(heading)) * max(spare * 0.9, 0.2)
    }

    expect Worm.settle(limbs, put, 1) is none
  }
}

fn to_nearest_surface(limbs: [Limb], place: Vec2) -> F32 {
  limbs
      .map(limb => gap(Vec3.of(place, 0), Vec3.of(limb.from, 0), Vec3.of(limb.to, 0)) - limb.radius)
      .min()
    else 99
}

test "a worm crawls to a wall whose face is 39 mm away" {
  wall = Support.corner(vec2(40.5, -10), vec2(40.5, 10))
  expect survey(wall.limbs(), vec2(0, 0))?.center() == vec2(31, 0)
}

test "a worm doesn't begin in a closed box that's 7, 15 or 9 mm across inside" {
  box = each(closed_box(5, 5), closed_box(9, 9), closed_box(30, 6))
  expect Prospect.at(limbs_of(box.scene().supports), box.put()).site is none
  expect box.spun(0) is none
}

test "a worm finishes a sheet in a closed box that's 17 mm across inside" {
  set_time_limit(4m)
  worm = closed_box(10, 10).spun(600) else panic("it has room to curl up")
  expect worm.site is :sheet(_) and worm.is_done and not worm.has_given_up()
}

type Inside = Int where 0 <= it <= 100

// The box is off the whole millimeters, as one that's drawn by hand is.
test "wherever it's put in a closed box, a worm begins just when that's 16 mm across inside" (
  x: Inside,
  y: Inside,
) {
  set_time_limit(6m)
  for (length, width) in [(16.01, 16.01), (15.99, 40.0), (40.0, 15.99), (16.5, 70.0), (7.0, 7.0)] {
    (a, inside) = (vec2(-3.37, 8.81), vec2(F32(length), F32(width)))
    b = a + inside + vec2(3, 3)
    put = a + vec2(1.5, 1.5) + inside * vec2(F32(x), F32(y)) / 100
    worm = Worm.settle(limbs_of([:corner(a, b), :corner(b, a)]), put, 1)
    expect (worm is not none) == (min(length, width) >= 16)
  }
}

test "a worm in a narrow slot crawls out to find room, if that's within 42 mm" {
  slot = limbs_of([:corner(vec2(0, -6), vec2(-90, 6)), :corner(vec2(0, 6), vec2(-90, 6))])
  worm = Worm.settle(slot, vec2(-58, 0), 1) else panic("there's room 40.2 mm away")
  expect worm.site.center().x < -98
  expect Worm.settle(slot, vec2(-56, 0), 1) is none
}

test "a worm doesn't get out of a tight box where its corners don't quite meet" {
  (a, b, slip) = (vec2(-5, -5), vec2(5, 5), vec2(0.5, 0.5))
  expect survey(limbs_of([:corner(a, b - slip), :corner(b, a + slip)]), vec2(0, 0)) is none
}

test "a worm that's put on the wall of a tight box climbs down outside, unless it's more in than out" {
  limbs = limbs_of(closed_box(5, 5).scene().supports)
  expect [5.1, 5.0].all(x => survey(limbs, vec2(F32(x), 0))?.center() == vec2(14.5, 0))
  expect survey(limbs, vec2(4.9, 0)) is none
}
