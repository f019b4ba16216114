// The shape of an oval cocoon. It's the worm's chamber, swollen by some factor, which is called its
// girth. The girth is less in any direction where a support presses on it.
import math { tau }
import shading { Vec2, Vec3, direction, fract, mix, vec2, vec3 }
import ../rules/room { Chamber, half_length_mm, half_width_mm }

pub const full_girth: F32 = 1.34
pub const least_girth: F32 = 1.14

// The last layers are laid this far inside the first, but always just clear of the chamber.
const wall_girth: F32 = 0.18
const lining_girth: F32 = 1.05

// The directions around a place are divided into this many sectors.
pub const sectors = 48

pub fn sector_of(offset: Vec2) -> Int {
  (offset.y.atan2(offset.x) / tau * F32(sectors)).round().to_int_clamped().floor_mod(sectors)
}

pub fn sector_direction(sector: Int) -> Vec2 { direction(F32(sector) / F32(sectors) * tau) }

// `axis` is a unit vector along the chamber, and `girths` has a girth for each sector.
pub type Shell {
  pub readonly chamber: Chamber,
  pub readonly center: Vec3,
  pub readonly axis: Vec2,
  girths: List<F32>,
} where girths.size == sectors
  // The wall is planned, and the body is curled up, around the very chamber that's kept clear.
  claim identical(@center, @chamber.center.mm())
  claim identical(@axis, vec2(F32(@chamber.run), F32(@chamber.fall)).normalize_or_zero())

// The shell around a chamber, given how far it is to a support in each sector.
pub fn Shell.new(chamber: Chamber, clearances: [F32]) -> Shell {
  claim result.chamber == chamber

  axis = vec2(F32(chamber.run), F32(chamber.fall)).normalize_or_zero()
  limits = List.filled_by(
    sectors,
    k => (clearances[k] / chamber_radius(axis, sector_direction(k))).clamp(least_girth, full_girth),
  )

  // Smoothing spreads a dent into its neighbors, and never lifts it back into the support.
  var girths = copy limits
  for _ in 0..6 {
    girths = List.filled_by(sectors, k => {
      around = girths[(k + 1) % sectors] + girths[(k + sectors - 1) % sectors]
      min((around + girths[k]) / 3, limits[k])
    })
  }

  Shell { chamber, center: chamber.center.mm(), axis, girths }
}

// How far a chamber along `axis` extends from its center in a direction.
pub fn chamber_radius(axis: Vec2, toward: Vec2) -> F32 {
  1 / vec2(toward.dot(axis) / half_length_mm, axis.cross(toward) / half_width_mm).length()
}

// A place as seen from the center, once the chamber is squeezed into a ball of radius 1.
fn Shell.squeezed(self, place: Vec3) -> Vec3 {
  offset = place - @center
  vec3(
    offset.xy().dot(@axis) / half_length_mm,
    @axis.cross(offset.xy()) / half_width_mm,
    offset.z / half_width_mm,
  )
}

// The girth that would put a surface through this place. It's below 1 inside the chamber.
pub fn Shell.girth_through(self, place: Vec3) -> F32 { @squeezed(place).length() }

// The girth of the outermost layer, in the direction of a place. Supports only press on its rim.
fn Shell.outer_girth(self, place: Vec3) -> F32 {
  offset = place - @center
  turn = offset.y.atan2(offset.x) / tau * F32(sectors)
  sector = turn.floor().to_int_clamped().floor_mod(sectors)
  at_rim = mix(@girths[sector], @girths[(sector + 1) % sectors], fract(turn))
  mix(at_rim, full_girth, @squeezed(place).normalize_or_zero().z.powi(2))
}

// Moves a place toward the center or away from it, until it has this girth.
fn Shell.at_girth(self, place: Vec3, girth: F32) -> Vec3 {
  @center + (place - @center) * (girth / max(@girth_through(place), 0.001))
}

// Moves a place outward, if it has to, until its girth is `gap` more than the outermost layer's.
pub fn Shell.kept_outside(self, place: Vec3, gap: F32) -> Vec3 {
  @at_girth(place, max(@girth_through(place), @outer_girth(place) + gap))
}

// The place in the wall that's in line with another. `layer` runs from 0 outside to 1 inside.
pub fn Shell.settle(self, place: Vec3, layer: F32) -> Vec3 {
  outer = @outer_girth(place)
  @at_girth(place, mix(outer, max(outer - wall_girth, lining_girth), layer))
}

// Moves a ball of this radius toward the center, if it has to, until it's inside the chamber.
pub fn Shell.tucked_in(self, place: Vec3, radius: F32) -> Vec3 {
  // An oval curves most at its ends, so a ball has to stay a little farther from those.
  roomy = vec3(half_length_mm - radius * 1.25, half_width_mm - radius, half_width_mm - radius)
  seen = @squeezed(place) * vec3(half_length_mm, half_width_mm, half_width_mm) / roomy
  @center + (place - @center) / max(seen.length(), 1)
}

// The unit vector that points straight out of the wall near a place.
pub fn Shell.normal(self, place: Vec3) -> Vec3 {
  seen = @squeezed(place)
  flat = vec2(seen.x / half_length_mm, seen.y / half_width_mm).rotate(@axis)
  Vec3.of(flat, seen.z / half_width_mm).normalize_or_zero()
}

// Places all over the middle layer of the wall, about 3 mm apart. They follow the spiral of a
// sunflower's seeds, from one end of the oval to the other.
pub fn Shell.patches(self) -> List<Vec3> {
  count = 240
  List.filled_by(count, k => {
    along = 1 - (F32(k) + 0.5) * 2 / F32(count)
    around = direction(F32(k) * 2.399963) * ((1 - along * along).sqrt() * half_width_mm)
    flat = vec2(along * half_length_mm, around.x).rotate(@axis)
    @settle(@center + Vec3.of(flat, around.y), 0.5)
  })
}
