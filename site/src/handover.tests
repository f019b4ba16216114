import ./erasing { is_fastened }
import ./report { Report }
import ./rules/thread { supply }
import ./scene { Example }
import ./trials { Bystander, spun_to, with_twig }

// The world that takes over, which has to happen within this many frames.
fn handed_over(bystander: Bystander, take world: World, frames: Int) -> World {
  var work = Work { scene: bystander.scene(), world }, handover = Handover.new()
  expect frames.any_below(_ => handover.step(edit work, bystander.tidied()))
  expect work.scene == bystander.tidied() and not handover.step(edit work, bystander.tidied())
  work.world else panic("the worm can still begin")
}

test "the work that takes over is the new scene's own, at the same length of thread" {
  set_time_limit(5m)
  bystander = Bystander.all[each(0..Bystander.all.size)]
  (scene, spent) = (bystander.scene(), each(300_000, 40_000_000))
  before = spun_to(scene, spent)
  expect not is_fastened(before.worm, scene.supports, scene.supports.size - 1, supply)

  (after, fresh) = (handed_over(bystander, before, 3), spun_to(bystander.tidied(), spent))
  expect after.shown == spent
    and after.tip() == fresh.tip()
    and Report.of(after) == Report.of(fresh)
  expect (after.tip() == before.tip()) == (bystander == :unnoticed)
}

test "on the same thread, the worm keeps its pose" {
  var before = spun_to(Bystander.unnoticed.scene(), 20_000_000)

  // Its head lags, so that its pose isn't one that a jump to this moment would give.
  for k in 0..30 { before.show(20_000_000 + k * 5000, ease: 0.3) }
  expect handed_over(:unnoticed, before, 2).body == before.body
}

test "finished work is still finished, with its pupa, whichever thread is the longer" {
  set_time_limit(5m)
  bystander = Bystander.all[each(0..Bystander.all.size)]
  var before = spun_to(bystander.scene(), supply)
  before.rest(6)
  after = handed_over(bystander, before, 41)
  expect after.is_finished() and after.body.pupa == 1
}

test "a second erasing, before the first has caught up, leaves the old work on show meanwhile" {
  (twice, once) = (Example.fork.scene(), Bystander.unnoticed.scene())
  scene = with_twig(once, (-90, -40), (-70, -40))
  var work = Work { scene, world: spun_to(scene, 40_000_000) }, handover = Handover.new()
  steps = [once, once, twice, twice, twice].map(next => handover.step(edit work, next))
  expect steps == [false, false, false, false, true]
  expect work.scene == twice and work.world?.shown == 40_000_000
}
