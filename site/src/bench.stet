// Where the reel and the heap of waste stand beside a cocoon, and how large they are. Places are in
// millimeters from the cocoon's center.
import shading { Vec2, vec2 }
import ./framing { Area }
import ./rules/reeling { reelable }
import ./rules/thread { Silk }

pub const reel_place: Vec2 = vec2(41, -13)
pub const heap_place: Vec2 = vec2(39, 17)

// The silk is wound on six pegs, which are part of the way along the reel's arms.
pub const arm_length: F32 = 13.5
pub const peg_radius: F32 = 7

pub fn skein_thickness(reeled: Silk) -> F32 { 5.6 * (F32(reeled) / F32(reelable)).pow(0.7) }

pub fn heap_radius(waste: F32) -> F32 { 2.5 + 12.5 * (waste / F32(reelable)).sqrt() }

// This rectangle holds the largest cocoon, the reel and the largest heap.
pub fn bench_at(cocoon: Vec2) -> Area {
  Area { first: cocoon + vec2(-22, -28), last: cocoon + vec2(56, 33) }
}
