import ./report { Report }
import ./scene { Example }
import ./trials { Trial }

fn fork() -> World {
  World.of(Example.fork.scene()) else panic("the fork has a worm")
}

pub fn world_with(worm: Worm) -> World {
  World { worm, body: Body.lying_at(worm.site.center()), first: proof_only(worm) }
}

test "the thread is shown from its beginning, and its tip is between two bends" {
  var world = fork()
  world.show(0)
  bends = copy world.worm.thread.bends
  expect world.progress() == 0 and world.tip() == bends[0].at.mm()
  world.show((bends[3].spent + bends[4].spent) / 2)
  expect world.progress().is_near(3.5, 0.01)
  expect (world.tip() - bends[3].at.mm().mix(bends[4].at.mm(), 0.5)).length() < 0.01
}

test "a jump ahead takes a few frames, and going back shows just what was there before" {
  var world = fork()
  world.show(2_000_000)
  (tip, progress) = (world.tip(), world.progress())
  expect not world.is_spinning()

  world.show(25_000_000)
  expect world.shown < 25_000_000
  world.show(25_000_000)
  expect world.shown == 25_000_000 and world.is_spinning() and not world.is_finished()

  world.show(2_000_000)
  expect world.tip() == tip and world.progress() == progress and not world.is_spinning()
}

expect World.of(Scene { ..Example.fork.scene(), worm: none }) is none

// The length of the line that the picture is given: through each bend that's shown, and on to the
// tip.
fn millimeters_drawn(world: World) -> F64 {
  whole = world.progress().floor().to_int_clamped()
  places = world.worm.thread.bends[..whole + 1].map(bend => bend.at.mm()) + [world.tip()]
  var length = 0.0
  for k in 1..places.size { length += F64((places[k] - places[k - 1]).length()) }
  length
}

type Centimeters = Int where 0 <= it <= 1200
type Scrubs = List<Centimeters> where it.size <= 6

test "a moment looks the same however one scrubs to it, and its thread is as long as its figure" (
  trial: Trial,
  scrubs: Scrubs,
  goal: Centimeters,
) {
  set_time_limit(6m)
  var direct = World.of(trial.scene()) else return, roundabout = copy direct
  for stop in scrubs { roundabout.show(stop * 10_000, ease: 0.3) }

  // Generated goals tend to be small, so each is tried from both ends.
  for spent in [goal * 10_000, 12_000_000 - goal * 10_000].sorted() {
    direct.show(spent)
    roundabout.show(spent)
    expect Report.of(direct).spent == spent and Report.of(roundabout) == Report.of(direct)
    expect roundabout.tip() == direct.tip() and roundabout.progress() == direct.progress()
    expect roundabout.last_turn() == direct.last_turn()

    // Each stretch is rounded down to a micrometer.
    expect -0.01 < millimeters_drawn(direct) - F64(spent) / 1000 < 0.01 + direct.progress() / 1000
  }
}
