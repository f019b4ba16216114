// How far the reel has turned. It goes by the silk that it takes up from one frame to the next.
import math { tau }
import ./bench { peg_radius }
import ./player

// It's in radians.
pub var turned: F32 = 0
var last_reeled = 0

// It never turns so fast that its arms would seem to go backward.
pub fn turn(seconds: F32) {
  (reeled, most) = (player.tally?.reeled else 0, min(seconds * 9, 0.4))
  angle = F32(reeled - @last_reeled) / 1000 / peg_radius
  @turned = (@turned + angle.clamp(-most, most)).floor_mod(tau)
  @last_reeled = reeled
}
