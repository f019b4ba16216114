// How a worm sizes up the place where it's put. It looks for a spot close by where an oval would
// fit with supports all around it. If there's none, it goes to the nearest support to spin a sheet.
// Either way, it needs room to curl up.
import math { pi }
import shading { Vec2, Vec3, direction, vec2, vec3 }
import ../rules/card { Card, curl_radius, half_thickness }
import ../rules/joint { joints_let_by }
import ../rules/point { Coordinate, Point, is_within, micrometers_per_mm }
import ../rules/room { Chamber }
import ../rules/thread { reach }
import ../support { Limb }
import ./boxes { Boxes }
import ./sheet { Sheet, sheet_radius }
import ./shell {
  Shell, chamber_radius, full_girth, least_girth, sector_direction, sector_of, sectors,
}

pub const reach_mm: F32 = F32(reach) / F32(micrometers_per_mm)

pub const body_radius: F32 = 3

// Once it has settled, it doesn't count on the very end of its reach.
pub const easy_reach: F32 = reach_mm - 2

// It will shuffle up to 15 mm from where it's put, to find room for an oval.
const shuffle_step = 2500
const shuffle_steps = 6
const shuffle_mm: F32 = F32(shuffle_step * shuffle_steps) / F32(micrometers_per_mm)

// A sheet needs something to tie to, well inside its edge.
const farthest_hold: F32 = sheet_radius - 5

// An oval can't be slung across an opening of more than 165 degrees.
const widest_opening = 22

pub type Site = oval(Shell) | sheet(Sheet)

// Where the worm settles.
pub fn Site.at(self) -> Point {
  match self {
    :oval(shell) => shell.chamber.center
    :sheet(sheet) => sheet.at
  }
}

pub fn Site.center(self) -> Vec2 {
  match self {
    :oval(shell) => shell.center.xy()
    :sheet(sheet) => sheet.center
  }
}

// The place in the wall that's in line with another. `layer` runs from 0 outside to 1 inside.
pub fn Site.settle(self, place: Vec3, layer: F32) -> Vec3 {
  match self {
    :oval(shell) => shell.settle(place, layer)
    :sheet(sheet) => sheet.settle(place)
  }
}

// The unit vector at right angles to the wall near a place.
pub fn Site.normal(self, place: Vec3) -> Vec3 {
  if self is :oval(shell) { shell.normal(place) } else { vec3(0, 0, -1) }
}

// A place on the axis of limb number `limb`.
pub data Footing { at: Vec2, radius: F32, limb: Size }

// Footings a millimeter apart, on all the limbs within some distance of a place.
pub fn footings_near(limbs: [Limb], place: Vec2, distance: F32) -> List<Footing> {
  var footings = List<Footing>()
  for index, limb in limbs {
    steps = limb.length().ceil().to_int_clamped(1, 2000)
    for step in 0..=steps {
      at = limb.from.mix(limb.to, F32(step) / F32(steps))
      if (at - place).length() <= distance {
        footings.push(Footing { at, radius: limb.radius, limb: index })
      }
    }
  }

  footings
}

// It's none if there's nothing within reach, or the worm can't get to anywhere with room to curl
// up.
pub fn survey(limbs: [Limb], put: Vec2) -> Site? {
  claim if result is some(site) { is_near_enough(site, Point.from_mm(Vec3.of(put, 0))) }
  claim if result is some(site) {
    every card in limbs.filter_map(Limb.card) { card.leaves_room_at(site.at()) }
  }

  claim if result is some(site) {
    joints_let_by(limbs.filter_map(Limb.card), Point.from_mm(Vec3.of(put, 0)), site.at())
  }

  origin = Point.from_mm(Vec3.of(put, 0))
  closest = try limbs.min_by(limb => limb.gap_to(put))
  if closest.gap_to(put) > reach_mm { return none }
  boxes = Boxes.among(limbs)
  if best_shell(limbs, boxes, origin) is some(shell) and boxes.leave_room_at(shell.chamber.center) {
    return :oval(shell)
  }

  // It stops beside the support, on the side that it came from, or as near to that as there's room.
  on_axis = closest.nearest(put)
  beside = on_axis + closest.side_facing(on_axis, put) * (closest.radius + body_radius)
  spots = spots_to_crawl_to(origin, Point.from_mm(Vec3.of(beside, 0)), boxes.cards)
    .sorted_by(spot => (spot.mm().xy() - beside).length())
  found = try spots.first_where(
    spot => is_within(origin, spot, reach)
      and boxes.leave_room_at(spot)
      and boxes.let_crawl(origin, spot)
      and limbs.any(limb => limb.gap_to(spot.mm().xy()) < farthest_hold)
  )

  :sheet(Sheet.new(found, boxes))
}

// It shuffles at most 15 mm for an oval, and crawls at most 42 mm to spin a sheet.
pub spec fn is_near_enough(site: Site, put: Point) -> Bool {
  match site {
    :oval(shell) => is_within(put, shell.chamber.center, 15_000)
    :sheet(sheet) => is_within(put, sheet.at, 42_000)
  }
}

// A grid through `goal`, over all that's in reach of `origin`. It also has the lines where each
// wall leaves just enough room, since a box may have none to spare.
fn spots_to_crawl_to(origin: Point, goal: Point, cards: [Card]) -> List<Point> {
  columns =
    grid_lines(origin.x, goal.x, cards.map(card => card.from.x) + cards.map(card => card.to.x))
  rows = grid_lines(origin.y, goal.y, cards.map(card => card.from.y) + cards.map(card => card.to.y))
  rows.flat_map(y => columns.map(x => Point { x, y }))
}

fn grid_lines(origin: Coordinate, goal: Coordinate, walls: [Coordinate]) -> List<Coordinate> {
  var lines = Set<Int>()
  for step in (origin - reach - goal) / shuffle_step..=(origin + reach - goal) / shuffle_step {
    lines.add(goal + step * shuffle_step)
  }

  for wall in walls {
    lines.add(wall - half_thickness - curl_radius)
    lines.add(wall + half_thickness + curl_radius)
  }

  lines.keys().filter(line => (line - origin).abs() <= reach).filter_map(Coordinate.of)
}

// What a worm would make of being put down at a place.
pub data Prospect { put: Vec2, site: Site? }

pub fn Prospect.at(limbs: [Limb], put: Vec2) -> Prospect {
  Prospect { put, site: survey(limbs, put) }
}

data Fit { chamber: Chamber, clearances: List<F32>, score: F32 }

fn best_shell(limbs: [Limb], boxes: Boxes, origin: Point) -> Shell? {
  claim if result is some(shell) { is_within(origin, shell.chamber.center, 15_000) }
  claim if result is some(shell) { joints_let_by(boxes.cards, origin, shell.chamber.center) }

  put = origin.mm().xy()
  footings = footings_near(limbs, put, easy_reach + shuffle_mm)
  var fits = List<Fit>()
  for spot in spots_around(origin) {
    invariant every fit in fits { is_within(origin, fit.chamber.center, 15_000) }
    invariant every fit in fits { joints_let_by(boxes.cards, origin, fit.chamber.center) }

    if not boxes.let_reach(origin, spot) { continue }
    center = spot.mm().xy()
    clearances = clearances_around(center, footings)
    opening = widest_gap(clearances)
    if opening > widest_opening { continue }

    // It would rather not go far, and likes to be well surrounded.
    effort = (center - put).length() * 0.012 + F32(opening) * 0.003
    for turn in 0..16 {
      chamber = chamber_at(spot, F32(turn) * pi / 16)
      comfort = comfort_of(chamber, clearances) else continue
      fits.push(Fit { chamber, clearances, score: comfort - effort })
    }
  }

  best = try fits.max_by(fit => fit.score)
  Shell.new(best.chamber, best.clearances)
}

fn spots_around(middle: Point) -> List<Point> {
  claim every spot in result { is_within(middle, spot, 15_000) }

  var spots = List<Point>()
  for row in -shuffle_steps..=shuffle_steps {
    for column in -shuffle_steps..=shuffle_steps {
      if row * row + column * column > shuffle_steps * shuffle_steps { continue }
      x = Coordinate.of(middle.x + column * shuffle_step) else continue
      y = Coordinate.of(middle.y + row * shuffle_step) else continue
      spots.push(Point { ..middle, x, y })
    }
  }

  spots
}

fn chamber_at(center: Point, angle: F32) -> Chamber {
  axis = direction(angle) * 24
  Chamber {
    center,
    run: axis.x.round().to_int_clamped(-24, 24),
    fall: axis.y.round().to_int_clamped(-24, 24),
  }
}

// How far it is to a support in each sector. That's infinity if there's none within reach.
fn clearances_around(center: Vec2, footings: [Footing]) -> List<F32> {
  var clearances = List.filled(sectors, F32.infinity())
  for footing in footings {
    distance = (footing.at - center).length()
    if distance > easy_reach { continue }
    edit clearance = clearances[sector_of(footing.at - center)]
    clearance = min(clearance, distance - footing.radius)
  }

  clearances
}

// The most sectors in a row that have no support.
fn widest_gap(clearances: [F32]) -> Int {
  var widest = 0, gap = 0
  for k in 0..2 * sectors {
    gap = if clearances[k % sectors].is_finite() { 0 } else { gap + 1 }
    widest = max(widest, gap)
  }

  widest
}

// It's none if no shell would fit. Otherwise it's highest for one that just leans on its supports
// in many places.
fn comfort_of(chamber: Chamber, clearances: [F32]) -> F32? {
  axis = vec2(F32(chamber.run), F32(chamber.fall)).normalize_or_zero()
  var tightest = full_girth, snugness: F32 = 0
  for k, clearance in clearances {
    girth = clearance / chamber_radius(axis, sector_direction(k))
    if girth < least_girth { return none }
    tightest = min(tightest, girth)
    snugness += full_girth / max(girth, full_girth) / sectors
  }

  tightest * 0.5 + snugness
}
