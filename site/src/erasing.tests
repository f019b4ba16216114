import shading { Vec3, vec2 }
import ./ruler { clearance }
import ./scene { Example }
import ./trials { Spot, Trial }

fn target_in(example: Example, x: F32, y: F32) -> Size? {
  target_at(example.scene().supports, vec2(x, y))
}

test "the eraser reaches 3 mm from a wall's face, its square end or its corner, and no farther" {
  wall = [Support.corner(vec2(0, 0), vec2(20, 0))]
  for place in [vec2(10, 4.5), vec2(-4.5, 0), vec2(23.3, -3.9)] {
    expect target_at(wall, place) == 0 and target_at(wall, place * 1.002) is none
  }
}

test "a twig is erased by its wood, and a box by its walls, and not by a leaf or the floor" {
  expect target_in(:fork, -45, 30) == 3 and target_in(:fork, 40, -35.5) is none
  expect target_in(:cell, 0, 15) == 0
  expect target_in(:cell, 0, 16) is none and target_in(:cell, 0, 0) is none
  expect target_at([:twig([vec2(1, 1)])], vec2(1, 1)) is none
}

test "the nearest surface wins over the nearest axis, and over a support that was drawn later" {
  (wall, twig) = (Support.corner(vec2(-9, 0), vec2(9, 0)), Support.twig([vec2(-9, 6), vec2(0, 6)]))
  expect target_at([wall, twig], vec2(0, 3.2)) == 0 and target_at([wall, twig], vec2(0, 3.5)) == 1
  expect target_at([twig, wall], vec2(0, 3.2)) == 1 and target_at([twig, wall], vec2(0, 3.5)) == 0
}

test "in several supports, the last is taken, however deep the place is in another" {
  expect target_in(:cell, 26, 11) == 1
  thick = Support.twig([vec2(-10, 0), vec2(150, 0)])
  thin = Support.twig([vec2(0.7, -9), vec2(0.7, 2)])
  expect target_at([thick, thin], vec2(0, 0)) == 1 and target_at([thin, thick], vec2(0, 0)) == 1
}

// In millimeters. It's 0 in the support.
fn measured_gap(support: Support, place: Vec2) -> F32 {
  support.limbs().map(limb => max(clearance(limb, Vec3.of(place, 0)), 0)).min() else F32.infinity()
}

test "in generated scenes, the target is the one that a separate measurement finds" (
  trial: Trial,
  row: Spot,
) {
  supports = trial.scene().supports
  for column in -45..=45 {
    place = trial.put() + vec2(F32(column), F32(row))
    gaps = supports.map(support => measured_gap(support, place))
    if target_at(supports, place) is some(chosen) {
      expect gaps[chosen] < 3.002 and gaps.all(other => other > gaps[chosen] - 0.002)
      expect gaps[chosen + 1..].all(later => later > 0)
    } else {
      expect gaps.all(other => other > 2.998)
    }
  }
}

test "erasing a support leaves the others in their order, and the worm where it was put" {
  fork = Example.fork.scene()
  expect without(fork, 1)
    == Scene { supports: [0, 2, 3].map(k => fork.supports[k]), worm: vec2(1, -1) }
}

test "a support has silk on it from the very place where the thread is first tied to it" (
  trial: Trial,
) {
  set_time_limit(6m)
  (settled, spun) = (trial.spun(0) else return, trial.spun(9) else return)
  supports = trial.scene().supports
  var owners = List<Int>()
  for k, support in supports { owners.grow_by(support.limbs().size, k) }
  for k in 0..min(supports.size, 4) {
    tie = spun.thread.bends.first_where(bend => bend.hold is :support(rod) and owners[rod] == k)
    expect is_fastened(settled, supports, k, 600_000_000) == (tie is not none)
    first = tie?.spent else continue
    expect is_fastened(settled, supports, k, first)
    expect first == 0 or not is_fastened(spun, supports, k, first - 1)
  }
}
