// The wall: rows of figure eights, each row leading toward the thinnest patch that the worm can
// reach.
import math { pi, tau }
import random { Rng }
import shading { Vec3, sin, vec3 }
import ../rules/course { Course }
import ../rules/point { Point }
import ../rules/thread { Thread, supply }
import ./chance { between }
import ./footholds { Footholds }
import ./rigging { Line }
import ./survey { Site }

pub const bends_per_eight = 14

// The head moves on this many millimeters with each eight, and makes a few more once it arrives.
const stride: F32 = 0.8
const eights_on_arrival = 7

// A row of eights. `sway` is the line that the head swings along, and its length is how far.
data Row { sway: Vec3 = Vec3.zero(), eights_left: Int = 0 }

// `middle` is where the last eight was centered.
pub type Spinner {
  pub readonly course: Course,
  pub readonly site: Site,
  footholds: Footholds = Footholds.new(),
  middle: Vec3,
  row: Row = Row {},
}

pub fn Spinner.new(take site: Site, scaffold: Thread) -> Spinner {
  claim result.course.is_true_to(scaffold.bends) and identical(result.site, site)

  patches = match site {
    :oval(shell) => shell.patches()
    :sheet(sheet) => sheet.patches(scaffold)
  }

  Spinner { course: Course.new(patches.map(Point.from_mm)), site, middle: scaffold.end().at.mm() }
}

// The next eight to try.
pub fn Spinner.propose(edit self, thread: Thread, edit rng: Rng) -> Line {
  proved require @course.is_true_to(thread.bends)
  claim @course.is_true_to(thread.bends) and identical(@site, old @site)
  claim result.hold is :silk(_)

  @course.feel(thread)
  @footholds.catch_up(thread)

  // A row that has fallen short of its patch goes on until it's there.
  if @row.eights_left == 0 and @course.may_turn() {
    @course.turn(thread)
    @row = @row_toward(@goal(), edit rng)
  }

  @row.eights_left = max(@row.eights_left - 1, 0)

  layer = layer_for(F32(thread.end().spent) / F32(supply), edit rng)
  wobble = vec3(between(edit rng, -1, 1), between(edit rng, -1, 1), between(edit rng, -1, 1))
  ahead = @goal() - @middle
  from = @middle
  @middle = @site.settle(from + ahead * (stride / max(ahead.length(), 2)) + wobble * 0.3, layer)
  @eight(thread, from, @row.sway + wobble * 0.6, layer)
}

// The wall is built from the outside in. Its first loops are the loosest, and stand out as floss.
fn layer_for(progress: F32, edit rng: Rng) -> F32 {
  floss = between(edit rng, 0, 1).powi(2) * max(1 - progress * 9, 0) * 0.6
  progress * 0.8 + between(edit rng, 0, 0.2) - floss
}

// A worm that has strayed out of reach of all its wall heads back.
fn Spinner.goal(self) -> Vec3 { @course.goal?.mm() else Vec3.of(@site.center(), 0) }

fn Spinner.row_toward(self, goal: Vec3, edit rng: Rng) -> Row {
  across = @site.normal(@middle).cross(goal - @middle).normalize() else vec3(1, 0, 0)
  Row {
    sway: across * between(edit rng, 2.9, 4.4),
    eights_left: ((goal - @middle).length() / stride).to_int_clamped(0, 20) + eights_on_arrival,
  }
}

// An eight whose center glides from `from` to `middle`. It begins and ends at the back of one lobe,
// which lies over the eights before it, so there's always silk close by to fasten it to.
fn Spinner.eight(self, thread: Thread, from: Vec3, sway: Vec3, layer: F32) -> Line {
  normal = @site.normal(@middle)
  var side = sway - normal * sway.dot(normal), forward = side.cross(normal) * 0.44

  // Next to the wall of a box it swings less widely, since a lobe would be squashed flat there.
  if @site is :sheet(sheet) {
    share = sheet.share_that_fits(@middle.xy(), side.xy(), forward.xy())
    (side, forward) = (side * share, forward * share)
  }

  ideal = List.filled_by(bends_per_eight + 1, k => {
    share = F32(k) / bends_per_eight
    angle = share * tau + pi * 0.75
    from.mix(@middle, share) + side * sin(angle) + forward * sin(2 * angle)
  })

  bend = @footholds.near(Point.from_mm(@site.settle(ideal[bends_per_eight], layer)), thread)
  end = thread.bends[bend].at

  // The curve is eased over to meet the fastening at each end.
  (first_miss, last_miss) = (thread.end().at.mm() - ideal[0], end.mm() - ideal[bends_per_eight])
  path = List.filled_by(bends_per_eight, k => {
    share = F32(k + 1) / bends_per_eight
    place = ideal[k + 1] + first_miss.mix(last_miss, share)
    if k + 1 == bends_per_eight { end } else { Point.from_mm(@site.settle(place, layer)) }
  })

  Line { path, hold: :silk(bend) }
}
