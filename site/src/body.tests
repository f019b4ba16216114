import ./rules/point { Point, distance }
import ./scene { Example }
import ./world { World }

fn world_of(example: Example) -> World { World.of(example.scene()) else panic("it has a worm") }

test "the worm's mouth keeps to the tip of the thread, and its body holds together" {
  set_time_limit(2m)
  var world = world_of(each(Example.fork, Example.cell, Example.lone_twig))
  for frame in 0..2000 {
    world.show(frame * 4000)
    joints = world.body.joints
    expect (joints[0] - world.tip()).length() < 1.3
    for k in 1..joint_count { expect 0.5 < (joints[k] - joints[k - 1]).length() < 4.5 }
  }
}

test "behind its neck, the body of a worm at work on its wall touches no silk" {
  set_time_limit(2m)
  var world = world_of(each(Example.fork, Example.cell, Example.tight_gap))
  for frame in 0..600 {
    world.show(6_000_000 + frame * 30_000, ease: 0.5)
    if frame % 60 != 59 { continue }
    for k in 4..joint_count {
      joint = Point.from_mm(world.body.joints[k])
      nearest = world.worm.thread.bends.map(bend => distance(bend.at, joint)).min() else 0
      expect F32(nearest) / 1000 >= world.body.radius(k) - 0.001
    }
  }
}

test "a worm lies still soon after its thread stops" {
  var world = world_of(each(Example.fork, Example.lone_twig))
  for _ in 0..120 { world.show(18_000_000, ease: 0.5) }
  resting = copy world.body.joints
  for _ in 0..30 { world.show(18_000_000, ease: 0.5) }
  expect every k, joint in resting { (joint - world.body.joints[k]).length() < 0.3 }
}

test "a worm that has spent its silk becomes a pupa inside its chamber, and scrubbing back wakes it" {
  set_time_limit(2m)
  var world = world_of(:fork)
  :oval(shell) = copy world.worm.site else panic("there's room for an oval")
  for _ in 0..150 {
    world.show(600_000_000)
    world.rest(0.1)
  }

  expect world.is_finished() and world.body.pupa == 1
  for k, joint in world.body.joints {
    expect (shell.tucked_in(joint, world.body.radius(k)) - joint).length() < 0.01
  }

  world.show(300_000_000)
  world.rest(0.1)
  expect world.body.pupa == 0
}
