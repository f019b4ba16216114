// How fast the thread plays out. A real cocoon takes three days, so this starts at about a real
// worm's pace, where each swing of the head can be followed, and then speeds up into a time-lapse.
import ./rules/thread { Silk, supply }

// Paces are in micrometers a second.
data Paces { slowest: F64, fastest: F64, growth: F64 }

const rigging_paces = Paces { slowest: 45_000, fastest: 500_000, growth: 0.22 }
const spinning_paces = Paces { slowest: 26_000, fastest: 6_000_000, growth: 0.15 }

// `warmed` is how many seconds it has been speeding up for.
pub type Playhead { pub readonly spent: Silk = 0, warmed: F64 = 0, was_spinning: Bool = false }

pub fn Playhead.at(spent: Silk) -> Playhead { Playhead { spent } }

pub fn Playhead.pace(self) -> F64 {
  paces = if @was_spinning { spinning_paces } else { rigging_paces }
  min(paces.slowest * (@warmed * paces.growth).exp(), paces.fastest)
}

// How much of the way to the thread's tip the worm's head should go in this time. In a time-lapse
// it only follows the drift of the work, since chasing every swing would be a flicker.
pub fn Playhead.head_ease(self, seconds: F64) -> F32 {
  lag = 0.012 + min(@pace() / (if @was_spinning { 1_500_000 } else { 8_000_000 }), 0.22)
  F32(1 - (-seconds / lag).exp())
}

// How many bends behind the tip still shine. In a time-lapse, that's a whole row of eights.
pub fn Playhead.trail(self) -> F32 { F32(min(60 + @pace() / 8000, 500)) }

// It slows down again for the first figure eights.
pub fn Playhead.advance(edit self, seconds: F64, is_spinning: Bool, may_hurry: Bool) {
  @warmed = if may_hurry and is_spinning == @was_spinning { min(@warmed + seconds, 60) } else { 0 }
  @was_spinning = is_spinning
  @spent = (F64(@spent) + @pace() * seconds).round().to_int_clamped(0, supply)
}

// The scrubber has this many notches. They're closest together at the start, where a few meters of
// thread make the whole scaffold and the first layer.
pub const notches = 1000

pub fn silk_at_notch(notch: Int) -> Silk {
  ((F64(notch) / F64(notches)).powi(3) * F64(supply)).round().to_int_clamped(0, supply)
}

pub fn notch_of(spent: Silk) -> Int {
  ((F64(spent) / F64(supply)).cbrt() * F64(notches)).round().to_int_clamped(0, notches)
}
