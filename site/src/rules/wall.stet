// How thick the wall is, as the worm feels it at a few hundred patches, and which way that makes it
// turn.
import ./point { Point, is_within, squared_distance }

// A patch's thickness is the length of all the stretches of silk that end within 2.5 mm of it.
pub const patch_radius = 2500

// Once it's at work on the wall, the worm swings only its front half, which reaches 12 mm.
pub const swing = 12_000

pub data Patch { at: Point, thickness: Int = 0 }
pub data Stretch { end: Point, length: Int }

pub type Wall { pub readonly patches: List<Patch> }

pub fn Wall.new(places: [Point]) -> Wall { Wall { patches: places.map(at => Patch { at }) } }

// Takes note of silk that has just been laid.
pub fn Wall.thicken(edit self, stretches: [Stretch]) {
  claim @patches.size == old @patches.size
  claim every k, patch in old @patches {
    @patches[k]
      == Patch { at: patch.at, thickness: patch.thickness + length_near(patch.at, stretches) }
  }

  for edit patch in @patches { patch.thickness += silk_near(patch.at, stretches) }
}

pub spec fn length_near(place: Point, stretches: [Stretch]) -> Int {
  stretches.sum(stretch => if is_within(place, stretch.end, 2500) { stretch.length } else { 0 })
}

fn silk_near(place: Point, stretches: [Stretch]) -> Int {
  stretches.sum(stretch => if is_within(place, stretch.end, patch_radius) {
    stretch.length
  } else {
    0
  })
}

// The patch that a worm turns to when its head is at this place. Of equally thin ones, it takes the
// nearest. It's none if there's no patch to reach.
pub fn Wall.thinnest_within_swing(self, head: Point) -> Size? {
  claim (result is none) == (every patch in @patches { not is_within(head, patch.at, swing) })
  claim if result is some(chosen) {
    chosen < @patches.size and is_within(head, @patches[chosen].at, swing)
  }

  claim if result is some(chosen) {
    every patch in @patches {
      if is_within(head, patch.at, swing) { @patches[chosen].thickness <= patch.thickness }
    }
  }

  var chosen: Size? = none
  for k, patch in @patches {
    if not is_within(head, patch.at, swing) { continue }
    if chosen is some(best) and not patch.is_more_urgent_than(@patches[best], head) { continue }
    chosen = k
  }

  chosen
}

fn Patch.is_more_urgent_than(self, other: Patch, head: Point) -> Bool {
  if @thickness != other.thickness { return @thickness < other.thickness }
  squared_distance(head, @at) < squared_distance(head, other.at)
}
