import ./playhead { silk_at_notch }
import ./report { Report, meters, reeling_sentence }
import ./scene { Example }
import ./trials { Trial, reeled_to, roomy_box, spun_to, world_of }
import ./worm/worm { caged_worm, tired_worm }

// A world around a worm that no scene gives.
pub fn world_with(worm: Worm) -> World {
  World { worm, body: Body.lying_at(worm.site.center()), first: proof_only(worm) }
}

test "the thread is shown from its beginning, and its tip is between two bends" {
  var world = world_of(Example.fork.scene())
  world.show(0)
  bends = copy world.worm.thread.bends
  expect world.progress() == 0 and world.tip() == bends[0].at.mm()
  world.show((bends[3].spent + bends[4].spent) / 2)
  expect world.progress().is_near(3.5, 0.01)
  expect (world.tip() - bends[3].at.mm().mix(bends[4].at.mm(), 0.5)).length() < 0.01
}

test "a jump ahead takes a few frames, and going back shows just what was there before" {
  var world = world_of(Example.fork.scene())
  world.show(2_000_000)
  (tip, progress) = (world.tip(), world.progress())
  expect not world.is_spinning()

  world.show(25_000_000)
  expect world.shown < 25_000_000
  world.show(25_000_000)
  expect world.shown == 25_000_000 and world.is_spinning() and not world.is_finished()

  world.show(2_000_000)
  expect world.tip() == tip and world.progress() == progress and not world.is_spinning()
}

expect World.of(Scene { ..Example.fork.scene(), worm: none }) is none

// The length of the line that the picture is given: through each bend that's shown, and on to the
// tip.
fn millimeters_drawn(world: World) -> F64 {
  whole = world.progress().floor().to_int_clamped()
  places = world.worm.thread.bends[..whole + 1].map(bend => bend.at.mm()) + [world.tip()]
  var length = 0.0
  for k in 1..places.size { length += F64((places[k] - places[k - 1]).length()) }
  length
}

type Centimeters = Int where 0 <= it <= 1200
type Scrubs = List<Centimeters> where it.size <= 6

test "a moment looks the same however one scrubs to it, and its thread is as long as its figure" (
  trial: Trial,
  scrubs: Scrubs,
  goal: Centimeters,
) {
  set_time_limit(6m)
  var direct = World.of(trial.scene()) else return, roundabout = copy direct
  for stop in scrubs { roundabout.show(stop * 10_000, ease: 0.3) }

  // Generated goals tend to be small, so each is tried from both ends.
  for spent in [goal * 10_000, 12_000_000 - goal * 10_000].sorted() {
    direct.show(spent)
    roundabout.show(spent)
    expect Report.of(direct).spent == spent and Report.of(roundabout) == Report.of(direct)
    expect roundabout.tip() == direct.tip() and roundabout.progress() == direct.progress()
    expect roundabout.last_turn() == direct.last_turn()

    // Each stretch is rounded down to a micrometer.
    expect -0.01 < millimeters_drawn(direct) - F64(spent) / 1000 < 0.01 + direct.progress() / 1000
  }
}

// Reeled, Waste, Left and Longest, and then the status, at a notch of the slider.
fn figures_at(edit world: World, notch: Int) -> Text {
  world.reel(silk_at_notch(notch))
  tally = world.tally() else panic("the cocoon is finished")
  figures = [tally.reeled, tally.waste, tally.left, tally.longest].map(meters)
  "{figures.join(", ")}. {reeling_sentence(tally)}"
}

test "the fork is finished first and then reeled, and is whole again afterward" {
  set_time_limit(5m)
  var world = world_of(Example.fork.scene())
  world.reel(75_000_000)
  expect world.tally() is none and world.off == 0

  world = reeled_to(Example.fork.scene(), 0)
  (bends, report) = (copy world.worm.thread.bends, Report.of(world))
  expect report.stage == :finished_oval and world.body.pupa == 1
  midway = "46.2 m, 28.8 m, 525.0 m, 20.7 m. Silk is going to the reel."
  expect figures_at(edit world, 500) == midway
  expect figures_at(edit world, 1000)
    == "541.2 m, 28.8 m, 30.0 m, 515.7 m. Reeled 541.2 m in 3 lengths."
  expect figures_at(edit world, 500) == midway

  world.show(supply)
  expect world.tally() is none and world.off == 0
  expect world.worm.thread.bends == bends and Report.of(world) == report
}

test "the narrow cell wastes its outer layers" {
  set_time_limit(5m)
  var world = reeled_to(Example.cell.scene(), 0)
  expect figures_at(edit world, 500)
    == "0.00 m, 75.0 m, 525.0 m, 0.00 m. A short length is going to waste."
  expect figures_at(edit world, 800)
    == "166.3 m, 140.9 m, 292.8 m, 166.3 m. Silk is going to the reel."
  expect figures_at(edit world, 1000)
    == "429.1 m, 140.9 m, 30.0 m, 429.1 m. Reeled 429.1 m in 1 length."
}

test "the crossed twigs reel in two lengths, and at every notch the figures add up to the silk spent" {
  set_time_limit(5m)
  var world = reeled_to(Example.brush.scene(), 0)
  expect figures_at(edit world, 1000)
    == "554.3 m, 15.7 m, 30.0 m, 543.6 m. Reeled 554.3 m in 2 lengths."
  expect figures_at(edit world, 200)
    == "0.00 m, 4.80 m, 595.2 m, 0.00 m. The scaffold is going to waste."
  for notch in 0..=1000 {
    world.reel(silk_at_notch(notch))
    tally = world.tally() else panic("the cocoon is finished")
    expect tally.reeled + tally.waste + tally.left == world.worm.thread.end().spent
  }
}

// These notches are 5.09 m and 5.17 m along the thread, and an eight takes about 0.02 m.
test "the scaffold ends just where the first figure eight begins, for the figures and for reeling" {
  set_time_limit(5m)
  var world = spun_to(roomy_box.scene(), silk_at_notch(204))
  expect Report.of(world).stage == :rigging and meters(world.shown) == "5.09 m"
  world.show(silk_at_notch(205))
  expect Report.of(world).eights == 2 and meters(world.shown) == "5.17 m"

  world = reeled_to(roomy_box.scene(), 0)
  expect figures_at(edit world, 204)
    == "0.00 m, 5.09 m, 594.9 m, 0.00 m. The scaffold is going to waste."
  expect figures_at(edit world, 205)
    == "0.06 m, 5.11 m, 594.8 m, 0.06 m. Silk is going to the reel."
  expect figures_at(edit world, 1000)
    == "564.9 m, 5.11 m, 30.0 m, 564.9 m. Reeled 564.9 m in 1 length."
}

test "the thread of a worm that gave up is reeled to its end" {
  var world = world_with(if each(true, false) { caged_worm() } else { tired_worm(14_000_000) })
  world.reel(supply)
  tally = world.tally() else panic("the worm has stopped")
  expect tally.flow == :ended and tally.left == 0 and tally.waste == world.worm.thread.end().spent
}

test "as the cocoon is reeled its wall thins, and the thread leaves it where it was laid" {
  set_time_limit(5m)
  var world = reeled_to(Example.fork.scene(), 0)
  whole = world.thicknesses_left().sum()
  bends = copy world.worm.thread.bends
  expect world.bends_off() == 0 and world.focus() == bends[0].at.mm()

  world.reel((bends[200_000].spent + bends[200_001].spent) / 2)
  expect world.bends_off().is_near(200_000.5, 0.01) and world.progress() == F64(bends.size - 1)
  expect (world.focus() - bends[200_000].at.mm().mix(bends[200_001].at.mm(), 0.5)).length() < 0.01
  expect 45 < world.thicknesses_left().sum() * 100 / whole < 57

  world.reel(supply)
  expect world.thicknesses_left().all(left => 0 < left < whole / 240 / 10)
}
