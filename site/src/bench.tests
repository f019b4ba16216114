import ./ruler { is_on_bench }
import ./trials { Trial }

expect is_on_bench(reel_place + arm_length) and is_on_bench(reel_place - arm_length)
expect peg_radius + skein_thickness(reelable) < arm_length

test "even the outermost loops of a cocoon are in the rectangle that's brought into view" (
  trial: Trial,
) {
  set_time_limit(6m)
  worm = trial.spun(7) else return
  if worm.site is :sheet(_) { return }
  for bend in worm.wall_bends() { expect is_on_bench(bend.at.mm().xy() - worm.site.center()) }
}
