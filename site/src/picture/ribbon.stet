// The thread on the GPU, drawn as one long ribbon that curves through every bend.
import gpu
import graphics { Blend, RenderPass }
import shading { Rgba, Vec3, random, saturate }
import ../rules/thread { Thread }
import ../worm/spinning { bends_per_eight }
import ./curve { curve_through }
import ./light { Shot }
import ./line { Edge }

// The thread is sent up in buffers of this many bends, so that only the last has to be sent again.
const bends_per_buffer = 4096

// The ribbon never has more pieces than this, each of which is two triangles.
const most_pieces = 900_000.0

// `gauge` is the thread's width in millimeters.
data Bead { at: Vec3, gauge: F32 }

// A buffer also has one bend from before its own and two from after, to shape its first and last
// curves. `sent` is how many bends the GPU has.
pub type Ribbon { buffers: List<gpu.Buffer<Bead>> = [], sent: Size = 0 }

pub fn Ribbon.new() -> Ribbon { Ribbon {} }

// Sends up whatever has been added to the thread. Its scaffold ends at bend number `scaffold_end`.
pub fn Ribbon.send(edit self, thread: Thread, scaffold_end: Int) {
  count = thread.bends.size
  if count == @sent { return }
  @buffers.truncate(max(@sent - 2, 0) / bends_per_buffer)
  for start in @buffers.size * bends_per_buffer..count by bends_per_buffer {
    beads = List.filled_by(min(count - start, bends_per_buffer) + 3, k => {
      bend = (start + k - 1).clamp(0, count - 1)
      Bead { at: thread.bends[bend].at.mm(), gauge: gauge_at(bend, scaffold_end) }
    })

    @buffers.push(gpu.Buffer.of(beads))
  }

  @sent = count
}

// The thread grows finer as the worm empties, though a loop here and there is stouter than the
// rest.
fn gauge_at(bend: Int, scaffold_end: Int) -> F32 {
  if bend <= scaffold_end { return 0.01 + random(bend / 24).powi(2) * 0.018 }
  eight = (bend - scaffold_end) / bends_per_eight
  (0.003 + 0.008 / (1 + F32(eight) / 500)) * (0.8 + random(eight).powi(16) * 7)
}

// A place on the thread. `behind` is how many bends it is from the tip.
pub data Fiber { at: Vec3, heading: Vec3, gauge: F32, behind: F32 }

// Draws the thread from bend `from` to bend `to`, which needn't be whole. A pixel gets the fiber's
// color, scaled by how much of the pixel the thread covers.
pub inline fn Ribbon.draw(
  self,
  edit pass: RenderPass,
  shot: Shot,
  from: F64,
  to: F64,
  color: pure fn(Fiber) -> Rgba,
) {
  // Each stretch is cut into more pieces as the viewer comes closer, as far as the budget allows.
  affordable = F32(most_pieces / max(to - from, 1)).floor()
  pieces = min((0.3 / shot.pixel).sqrt().round(), affordable).to_int_clamped(1, 5)
  for index, buffer in @buffers {
    start = index * bends_per_buffer
    (first, tip) = (F32(max(from - F64(start), 0)), F32(to - F64(start)))
    last = min(tip, F32(bends_per_buffer))
    if last <= first { continue }
    steps = ((last - first) * F32(pieces)).ceil().to_int_clamped(1, 5 * bends_per_buffer)
    pass.draw(
      :triangle_strip,
      2 * steps + 2,
      1,
      :sum,
      (corner, _) => {
        along = min(first + F32(corner / 2) / F32(pieces), last)
        fiber = try fiber_at(buffer, along, tip)
        side: F32 = if corner % 2 == 0 { -1 } else { 1 }
        half_width = max(shot.pixel * 0.9, fiber.gauge)
        across = fiber.heading.xy().normalize_or_zero().perpendicular() * (side * half_width)
        edge = Edge { color: color(fiber) * (fiber.gauge / half_width), side }
        (shot.camera.project(fiber.at.xy() + across), edge)
      },
      (_, edge, _) => edge.color * saturate(1 - edge.side.abs()),
    )
  }
}

fn fiber_at(buffer: gpu.Buffer<Bead>, along: F32, tip: F32) -> Fiber? {
  k = (along - 0.001).to_int_clamped(0, bends_per_buffer)
  beads = buffer.items()
  (a, b, c, d) =
    (try beads.get(k), try beads.get(k + 1), try beads.get(k + 2), try beads.get(k + 3))
  (at, heading) = curve_through(a.at, b.at, c.at, d.at, along - F32(k))
  Fiber { at, heading, gauge: c.gauge, behind: tip - along }
}
