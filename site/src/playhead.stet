// How fast the thread plays out. A real cocoon takes three days, so this starts at about a real
// worm's pace, where each swing of the head can be followed, and then speeds up into a time-lapse.
import ./rules/thread { Silk, supply }

// Paces are in micrometers a second.
pub table Phase | slowest: F64 | fastest: F64 | growth: F64 {
  rigging       | 45_000       | 500_000      | 0.22
  spinning      | 26_000       | 6_000_000    | 0.15
  reeling       | 26_000       | 20_000_000   | 0.35
}

// `along` is how far along the thread it is. That's the silk that's spent while spinning, and the
// silk that has come off while reeling. `warmed` is how many seconds it has been speeding up for.
pub type Playhead { pub readonly along: Silk = 0, warmed: F64 = 0, phase: Phase = :rigging }

pub fn Playhead.at(along: Silk) -> Playhead { Playhead { along } }

pub fn Playhead.pace(self) -> F64 {
  min(@phase.slowest * (@warmed * @phase.growth).exp(), @phase.fastest)
}

// How much of the way to the thread's tip the worm's head should go in this time. In a time-lapse
// it only follows the drift of the work, since chasing every swing would be a flicker.
pub fn Playhead.head_ease(self, seconds: F64) -> F32 {
  lag = 0.012 + min(@pace() / (if @phase == :spinning { 1_500_000 } else { 8_000_000 }), 0.22)
  F32(1 - (-seconds / lag).exp())
}

// How many bends behind the tip still shine. In a time-lapse, that's a whole row of eights.
pub fn Playhead.trail(self) -> F32 { F32(min(60 + @pace() / 8000, 500)) }

// How much more thread comes off while a break is on show, which is for about half a second.
pub fn Playhead.lingering(self) -> F32 { F32(max(@pace() * 0.5, 400_000)) }

// It slows down again for the first figure eights.
pub fn Playhead.advance(edit self, seconds: F64, phase: Phase, may_hurry: Bool) {
  @warmed = if may_hurry and phase == @phase { min(@warmed + seconds, 60) } else { 0 }
  @phase = phase
  @along = (F64(@along) + @pace() * seconds).round().to_int_clamped(0, supply)
}

// The scrubber has this many notches. They're closest together at the start, where a few meters of
// thread make the whole scaffold and the first layer.
pub const notches = 1000

pub fn silk_at_notch(notch: Int) -> Silk {
  ((F64(notch) / F64(notches)).powi(3) * F64(supply)).round().to_int_clamped(0, supply)
}

// An `end` that's between two notches has the later one, so that the slider can be put back there.
pub fn notch_of(along: Silk, end: Silk = supply) -> Int {
  notch = (F64(along) / F64(supply)).cbrt() * F64(notches)
  (if along == end { notch.ceil() } else { notch.round() }).to_int_clamped(0, notches)
}
