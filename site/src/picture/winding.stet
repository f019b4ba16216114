// All that reeling adds to the picture: the reel, the heap, the strand that runs to one of them,
// and the loose ends that a break leaves.
import gpu
import graphics { RenderPass }
import math { pi }
import shading { Quad, Vec2, black, exp, sin, smoothstep, vec2, white }
import ../bench { heap_place, reel_place, skein_thickness }
import ../breed { Tint }
import ../rules/reeling { Reeling }
import ../rules/thread { Silk }
import ../world { World }
import ./curve { curve_through }
import ./heap { Heap }
import ./light { Shot }
import ./line { draw_line }
import ./reel { Reel }

// `slack` is how far it wanders from a straight line, in millimeters.
data Strand { from: Vec2, to: Vec2, slack: F32 }

// `age` goes from 0 to 1 while a break is on show.
data Break { at: Vec2, age: F32, was_reeled: Bool }

pub type Winding { reel: Reel, heap: Heap, strands: List<Strand>, flashes: List<Break> }

// It's none unless the cocoon is being reeled. A break is on show until `lingering` more
// micrometers have come off.
pub fn Winding.of(world: World, turned: F32, lingering: F32) -> Winding? {
  some(reeling) = world.reeling else return none
  (tally, center, off) = (try world.tally(), world.worm.site.center(), world.off)
  reel = Reel { center: center + reel_place, turned, skein: skein_thickness(tally.reeled) }
  heap = Heap { center: center + heap_place, waste: F32(tally.waste) }
  source = leaving_place(world)

  // At the very end, the strand stays where the last of the silk went.
  is_to_reel = reeling.is_reeled_at(min(off, reeling.end - 1))
  var strands: List<Strand> = [
    if is_to_reel {
      Strand { from: source, to: reel.meeting(source), slack: 0 }
    } else {
      Strand { from: source, to: heap.top(), slack: 2 }
    },
  ]

  // The broken end of a length springs back to the reel, and hangs there until the next is begun.
  last_length = reeling.lengths.last_where(length => length.to <= min(off, reeling.end - 1))
  if last_length is some(length)
      and last_break(reeling, length.to, off, lingering) is some(broken)
      and (broken.age < 1 or not is_to_reel) {
    strands.push(broken.loose_end(reel.meeting(center), 10))
  }

  var flashes = List<Break>()
  if last_break(reeling, off, off, lingering) is some(broken) and broken.age < 1 {
    flashes.push(broken)
    if not broken.was_reeled { strands.push(broken.loose_end(heap.top(), 0)) }
  }

  Winding { reel, heap, strands, flashes }
}

// The thread is drawn as a curve, so the strand has to start on that.
fn leaving_place(world: World) -> Vec2 {
  (bends, along) = (world.worm.thread.bends, world.bends_off())
  k = along.floor().to_int_clamped()
  places = [k - 1, k, k + 1, k + 2].map(bend => bends[bend.clamp(0, bends.size - 1)].at.mm())
  curve_through(places[0], places[1], places[2], places[3], F32(along - F64(k))).0.xy()
}

// The last break that's no later than `latest`, as it looks when `off` has come off.
fn last_break(reeling: Reeling, latest: Silk, off: Silk, lingering: F32) -> Break? {
  bend = try reeling.pressed.get(reeling.pressed.partition_point(each => each.spent <= latest) - 1)
  Break {
    at: bend.at.mm().xy(),
    age: min(F32(off - bend.spent) / lingering, 1),
    was_reeled: reeling.is_reeled_at(bend.spent - 1),
  }
}

fn Break.loose_end(self, anchor: Vec2, hanging: F32) -> Strand {
  rest = anchor + vec2(-hanging, hanging * 0.1)
  Strand { from: @at.mix(rest, 0.1 + 0.9 * @age.sqrt()), to: anchor, slack: 2.5 - @age }
}

// These stand on the table, under any scaffold that's left.
pub fn Winding.draw_reel_and_heap(self, edit pass: RenderPass, shot: Shot, tint: Tint) {
  @heap.draw(edit pass, shot, tint)
  @reel.draw(edit pass, shot, tint)
}

pub fn Winding.draw_strands(self, edit pass: RenderPass, shot: Shot, tint: Tint) {
  // A strand has dark edges, or it would be lost against the cocoon.
  gauge = max(shot.pixel * 1.2, 0.08)
  for (width, color) in [(gauge * 2.4, black.with_alpha(0.75)), (gauge, tint.pale.opaque())] {
    for strand in @strands {
      draw_line(edit pass, shot, 48, width, along => strand.place(along / 48), _ => color)
    }
  }

  pass.draw_quads(
    gpu.Buffer.of(@flashes),
    :alpha,
    flash => Quad.square(flash.at, 5),
    (pixel, flash) => white.with_alpha(
      flash.brightness((pixel.position_2d() - flash.at).length(), shot)
    ),
  )
}

fn Strand.place(self, share: F32) -> Vec2 {
  aside = (@to - @from).normalize_or_zero().perpendicular()
  @from.mix(@to, share) + aside * (@slack * sin(share * pi) * (1 + sin(share * 11) * 0.6))
}

// A break is a spark, and a ring that spreads from it.
fn Break.brightness(self, distance: F32, shot: Shot) -> F32 {
  ring = shot.coverage((distance - 1.4 - @age * 3).abs() - 0.13)
  max(ring, exp(-distance * distance * 2)) * smoothstep(1, 0.4, @age)
}
