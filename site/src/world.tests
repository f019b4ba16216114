import ./scene { Example }

fn fork() -> World {
  World.of(Example.fork.scene()) else panic("the fork has a worm")
}

test "the thread is shown from its beginning, and its tip is between two bends" {
  var world = fork()
  world.show(0)
  bends = copy world.worm.thread.bends
  expect world.progress() == 0 and world.tip() == bends[0].at.mm()
  world.show((bends[3].spent + bends[4].spent) / 2)
  expect world.progress().is_near(3.5, 0.01)
  expect (world.tip() - bends[3].at.mm().mix(bends[4].at.mm(), 0.5)).length() < 0.01
}

test "a jump ahead takes a few frames, and going back shows just what was there before" {
  var world = fork()
  world.show(2_000_000)
  (tip, progress) = (world.tip(), world.progress())
  expect not world.is_spinning()

  world.show(25_000_000)
  expect world.shown < 25_000_000
  world.show(25_000_000)
  expect world.shown == 25_000_000 and world.is_spinning() and not world.is_finished()

  world.show(2_000_000)
  expect world.tip() == tip and world.progress() == progress and not world.is_spinning()
}

expect World.of(Scene { ..Example.fork.scene(), worm: none }) is none
