import ../rules/thread { supply }
import ../ruler { crosses_a_box, silk_on_cut_edge }
import ../scene { Scene }
import ../support { Support }
import ../trials { Trial, spun_to }

// On twigs, where nothing can cut a sheet's edge, it's up to about 20 mm.
const most_on_a_loose_edge: F32 = 60

test "a sheet by a short wall, or outside a corner, has no cut edge past the wall's ends" {
  set_time_limit(6m)
  (corner, put) = each(
    (Support.corner(vec2(-6, 10), vec2(6, 10)), vec2(0, 0)),
    (Support.corner(vec2(0, 10), vec2(50, -25)), vec2(-6, 16)),
  )

  worm = spun_to(Scene { supports: [corner], worm: put }, supply).worm
  expect worm.site is :sheet(_) and worm.is_done and not worm.has_given_up()
  expect not crosses_a_box(worm.thread.bends.map(bend => bend.at.mm().xy()), [corner])
  expect silk_on_cut_edge(worm.thread) < most_on_a_loose_edge
}

test "among any boxes, a sheet's edge is loose wherever no wall stops it" (trial: Trial, seed: u8) {
  set_time_limit(6m)
  if trial.spun(0)?.site is not some(:sheet(_)) { return }
  worm = trial.spun(20, seed: seed) else panic("it has begun before")
  expect silk_on_cut_edge(worm.thread) < most_on_a_loose_edge
}

test "a sheet has no cut edge across a short gap between two walls" {
  set_time_limit(6m)
  trial = Trial.plotted([], [((-6, 17), (26, 17)), ((44, 17), (35, 17))], (13, 5))
  worm = trial.spun(600, seed: each(none, some(7))) else panic("a wall is in reach")
  expect worm.site is :sheet(_) and silk_on_cut_edge(worm.thread) < most_on_a_loose_edge
}

test "a sheet is finished in the angle of two walls that touch only at their corners" {
  set_time_limit(6m)
  worm = Trial.boxed(202).spun(600, seed: 202) else panic("it has room")
  expect worm.site is :sheet(_) and worm.is_done and not worm.has_given_up()
}
