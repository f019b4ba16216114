// Where a cocoon was pressed against its supports.
import ./card { Card, half_thickness }
import ./point { Point }
import ./rod { Radius, Rod, touching_is_real }
import ./thread { Bend, Berth }

// A bend is pressed if it's within 0.25 mm of a support, or in it.
const gap = 250

// A cocoon has 400,000 bends, so each batch is tried against just the supports that are near it.
const batch_size = 256

// A twig is round, so silk that's lifted clears it, but a box's wall is as high as any silk. A
// wall's rod is inside the wall, and so adds nothing.
pub spec fn is_pressed(place: Point, berth: Berth) -> Bool {
  berth.rods.any(
    rod => Radius.of(rod.radius + 250) is some(radius) and Rod { ..rod, radius }.touches(place)
  ) or berth.cards.any(card => card.squared_gap_to(place) <= 250 * 250)
}

// Those of these bends that are pressed, in their order.
pub fn pressed_among(bends: [Bend], berth: Berth) -> List<Bend> {
  claim result == bends.filter(bend => is_pressed(bend.at, berth))

  supports = Supports {
    rods: berth.rods.map(rod => Rod { ..rod, radius: rod.radius + gap }),
    cards: berth.cards,
  }

  prove every bend in bends { supports.press(bend.at) == is_pressed(bend.at, berth) }
  var pressed = List<Bend>()
  for start in 0..bends.size by batch_size {
    pressed.append(supports.pressed_in(bends[start..min(start + batch_size, bends.size)]))
  }

  pressed
}

// These rods are swollen by the gap.
data Supports { rods: List<Rod>, cards: List<Card> }

fn Supports.press(self, place: Point) -> Bool {
  @rods.any(rod => is_on(rod, place)) or @cards.any(card => card.squared_gap_to(place) <= gap * gap)
}

fn Supports.near(self, bounds: Bounds) -> Supports {
  Supports {
    rods: @rods.filter(rod => bounds.is_near(rod.from, rod.to, rod.radius)),
    cards: @cards.filter(card => bounds.is_near(card.from, card.to, half_thickness + gap)),
  }
}

fn Supports.pressed_in(self, batch: [Bend]) -> List<Bend> {
  claim result == batch.filter(bend => @press(bend.at))

  bounds = Bounds.of(batch)
  near = @near(bounds)
  prove every bend in batch { near.press(bend.at) == @press(bend.at) } by {
    only_near_ones_press(self, near, bounds, bend.at)
  }

  batch.filter(bend => near.press(bend.at))
}

// The exact test is slow in a browser, whose numbers are too small for it.
fn is_on(rod: Rod, place: Point) -> Bool {
  claim result == rod.touches(place)

  proof touching_is_near(rod, place)
  is_near(rod, place) and rod.touches(place)
}

fn is_near(rod: Rod, place: Point) -> Bool {
  Bounds { low: place, high: place }.is_near(rod.from, rod.to, rod.radius)
}

// A rectangle on the table, with any lift.
data Bounds { low: Point, high: Point }

fn Bounds.of(bends: [Bend]) -> Bounds {
  claim every bend in bends { result.holds(bend.at) }

  var low = bends[0].at, high = bends[0].at
  for bend in bends {
    at = bend.at
    low = Point { x: min(low.x, at.x), y: min(low.y, at.y) }
    high = Point { x: max(high.x, at.x), y: max(high.y, at.y) }
  }

  Bounds { low, high }
}

spec fn Bounds.holds(self, place: Point) -> Bool {
  @low.x <= place.x <= @high.x and @low.y <= place.y <= @high.y
}

// Whether it comes within `margin` of the rectangle from `a` to `b`, as seen from above.
fn Bounds.is_near(self, a: Point, b: Point, margin: Int) -> Bool {
  min(a.x, b.x) - margin <= @high.x
    and @low.x <= max(a.x, b.x) + margin
    and min(a.y, b.y) - margin <= @high.y
    and @low.y <= max(a.y, b.y) + margin
}

proof fn only_near_ones_press(all: Supports, near: Supports, bounds: Bounds, place: Point) {
  require bounds.holds(place) and identical(near, all.near(bounds))
  claim near.press(place) == all.press(place)

  prove every card in all.cards {
    if card.squared_gap_to(place) <= gap * gap { near.cards.has(card) }
  }
}

// What touches a rod is in the rectangle around it.
proof fn touching_is_near(rod: Rod, place: Point) {
  claim if rod.touches(place) { is_near(rod, place) }

  if rod.touches(place) {
    touching_is_real(rod, place)
    prove every s: Size {
      every t: Size {
        if rod.covers(place, s, t) { is_near(rod, place) }
      }
    } by {
      covered_is_near(rod, place, s, t)
    }
  }
}

proof fn covered_is_near(rod: Rod, place: Point, s: Size, t: Size) {
  claim if rod.covers(place, s, t) { is_near(rod, place) }

  if rod.covers(place, s, t) {
    spec x = place.x * (s + t) - (rod.from.x * s + rod.to.x * t)
    spec y = place.y * (s + t) - (rod.from.y * s + rod.to.y * t)
    spec z = place.z * (s + t) - (rod.from.z * s + rod.to.z * t)
    each_side_is_shorter(x, y, z, rod.radius * (s + t))
    near_a_mix(place.x, rod.from.x, rod.to.x, rod.radius, s, t)
    near_a_mix(place.y, rod.from.y, rod.to.y, rod.radius, s, t)
  }
}

proof fn each_side_is_shorter(x: Int, y: Int, z: Int, length: Int) {
  require length >= 0 and x * x + y * y + z * z <= length * length
  claim -length <= x <= length and -length <= y <= length
}

proof fn near_a_mix(at: Int, a: Int, b: Int, radius: Size, s: Size, t: Size) {
  require s + t > 0
  require -(radius * (s + t)) <= at * (s + t) - (a * s + b * t) <= radius * (s + t)
  claim min(a, b) - radius <= at <= max(a, b) + radius
}
