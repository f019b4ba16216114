import ./playhead { Playhead, silk_at_notch }
import ./rules/thread { supply }
import ./ruler { chamber_of, gap, in_ball }
import ./scene { Example }
import ./trials { Trial, first_trials, scrub_to, spun_to, world_of }
import ./world { World }

test "the worm's mouth keeps to the tip of the thread, and its body holds together" {
  set_time_limit(2m)
  var world = world_of(each(Example.fork, Example.cell, Example.lone_twig).scene())

  // These frames cover the scaffold and the first 3 m of the wall.
  for frame in 0..2000 {
    world.show(frame * 4000)
    joints = world.body.joints
    expect (joints[0] - world.tip()).length() < 1.3
    for k in 1..joint_count { expect 0.5 < (joints[k] - joints[k - 1]).length() < 4.5 }
  }
}

// Balls that make up the body from a joint back to its tail: one on each joint, and one on each
// link.
fn balls_from(body: Body, first: Int) -> List<(Vec3, F32)> {
  var balls = List<(Vec3, F32)>()
  for k in first..joint_count {
    balls.push((body.joints[k], body.radius(k)))
    if k == first { continue }
    balls.push(
      (body.joints[k].mix(body.joints[k - 1], 0.5), (body.radius(k) + body.radius(k - 1)) / 2)
    )
  }

  balls
}

fn touches_silk(world: World, balls: [(Vec3, F32)]) -> Bool {
  bends = world.worm.thread.bends
  for k in 1..=min(world.worm.thread.bend_at(world.shown) + 1, bends.size - 1) {
    (from, to) = (bends[k - 1].at.mm(), bends[k].at.mm())
    if balls.any(((at, radius)) => gap(at, from, to) < radius - 0.001) { return true }
  }

  false
}

// Whether a ball is in the room that the thread is proved to keep out of.
fn is_in_room(world: World, at: Vec3, radius: F32) -> Bool {
  chamber = chamber_of(world.worm.thread) else return at.z > radius - 0.001
  for k in 0..27 {
    toward = vec3(F32(k % 3 - 1), F32(k / 3 % 3 - 1), F32(k / 9 - 1)).normalize_or_zero()
    if in_ball(chamber, at + toward * radius).length() > 1.001 { return false }
  }

  true
}

test "behind its neck, the body of a worm at work on its wall touches no silk" {
  set_time_limit(4m)
  var world = World.of(first_trials(10)[each(0..16)].scene()) else return
  for frame in 0..600 {
    world.show(6_000_000 + frame * 30_000, ease: 0.5)
    if frame % 60 == 59 { expect not touches_silk(world, balls_from(world.body, 4)) }
  }

  // The last layers are the closest to it. Scrubbing back moves its head a long way in one frame.
  scrub_to(edit world, 599_000_000, ease: 0.5)
  for spent in [599_000_000, 8_000_000, 60_000_000] {
    world.show(spent, ease: 0.4)
    expect world.shown == spent and not touches_silk(world, balls_from(world.body, 4))
  }
}

// To tie an oval's scaffold, it has to stretch out of its chamber and among its own lines.
test "from the first frame, no more of the body leaves its room than it takes to reach the tip" (
  trial: Trial,
) {
  set_time_limit(6m)
  var world = World.of(trial.scene()) else return, playhead = Playhead.at(0)
  while world.shown < 5_600_000 {
    playhead.advance(0.1, if world.is_spinning() { :spinning } else { :rigging }, true)
    world.show(playhead.along, ease: playhead.head_ease(0.1))

    // The head gets 5 mm from the middle of a chamber for nothing, and 2.2 mm farther for each
    // link.
    stretch = (world.body.joints[0] - world.worm.thread.berth.at.mm()).length() - 5
    first = if chamber_of(world.worm.thread) is none {
      1
    } else {
      (stretch / 2.2).ceil().to_int_clamped(1, 99)
    }

    expect balls_from(world.body, first).all(((at, radius)) => is_in_room(world, at, radius))
  }
}

test "a worm lies still soon after its thread stops" {
  var world = world_of(each(Example.fork, Example.lone_twig).scene())

  // At 60 frames a second, it has two seconds to settle, and is then watched for half of one.
  for _ in 0..120 { world.show(18_000_000, ease: 0.5) }
  resting = copy world.body.joints
  for _ in 0..30 { world.show(18_000_000, ease: 0.5) }
  expect every k, joint in resting { (joint - world.body.joints[k]).length() < 0.3 }
}

test "a worm that has spent its silk becomes a pupa inside its room, and scrubbing back wakes it" {
  set_time_limit(2m)
  var world = spun_to(each(Example.fork, Example.cell, Example.lone_twig).scene(), supply)

  // It pupates in 6 seconds, and this goes on for 11.
  for _ in 0..110 {
    world.show(supply)
    world.rest(0.1)
  }

  expect world.is_finished() and world.body.pupa == 1
  expect balls_from(world.body, 0).all(((at, radius)) => is_in_room(world, at, radius))
  if world.worm.site is :oval(shell) {
    for k, joint in world.body.joints {
      expect (shell.tucked_in(joint, world.body.radius(k)) - joint).length() < 0.01
    }
  }

  world.show(300_000_000)
  world.rest(0.1)
  expect world.body.pupa == 0
}

test "a jump from the scaffold to the thread's end finds the worm inside its cocoon" {
  set_time_limit(2m)
  var world = spun_to(Example.fork.scene(), supply)
  world.show(300_000)

  world.show(supply, ease: 0.6)
  world.rest(0.016)
  expect world.is_finished() and not touches_silk(world, balls_from(world.body, 4))
}

// A notch of the scrubber, counted from either end, and how many tenths of its way the head goes.
data Jump { notch: u8, is_from_end: Bool, tenths: Tenths }
type Tenths = Int where 1 <= it <= 10
type Jumps = List<Jump> where it.size <= 12

test "however one scrubs to a moment when there's a wall, the body behind the neck is in its room" (
  trial: Trial,
  jumps: Jumps,
) {
  set_time_limit(6m)
  var world = World.of(trial.scene()) else return
  for jump in jumps {
    // These notches cover the first 10 m, of which the scaffold is half.
    notch = if jump.is_from_end { 255 - jump.notch } else { jump.notch }
    world.show(silk_at_notch(notch), ease: F32(jump.tenths) / 10)
    if world.is_spinning() { expect_in_room(world) }
  }
}

test "from any moment, a jump to the end has the worm in its room all the while that it pupates" {
  set_time_limit(4m)
  var world = spun_to(each(Example.fork, Example.corner, Example.lone_twig).scene(), supply)
  for notch in 0..1000 by 20 {
    world.show(silk_at_notch(notch))

    // These frames cover the 6 seconds that it takes to pupate.
    for _ in 0..130 {
      world.show(supply, ease: 0.6)
      world.rest(0.05)
      expect_in_room(world)
    }
  }
}

fn expect_in_room(world: World) {
  expect balls_from(world.body, 4).all(((at, radius)) => is_in_room(world, at, radius))
}
