// The scaffold: long, loose lines from support to support, and then between the lines themselves.
import math { pi, tau }
import random { Rng }
import shading { Vec3, direction, sin, vec3 }
import ../rules/point { Point, is_within }
import ../rules/thread { Hold, Thread }
import ../support { Limb }
import ./boxes { Boxes }
import ./chance { between, either_sign }
import ./sheet { sheet_radius }
import ./shell { Shell, full_girth }
import ./survey { Site, easy_reach, footings_near }

// A line bends about this often, in millimeters. Later silk can be fastened at any bend.
const bend_spacing: F32 = 1.4

// A place where the thread could be fastened.
pub data Anchor { at: Point, hold: Hold }

// A path for the thread, and what to fasten it to at the end.
pub data Line { path: List<Point>, hold: Hold }

pub type Rigger { pub readonly site: Site, pub readonly anchors: List<Anchor> }

pub fn Rigger.new(take site: Site, limbs: [Limb], boxes: Boxes) -> Rigger {
  center = site.center()
  range = if site is :oval(_) { easy_reach } else { sheet_radius }
  anchors = footings_near(limbs, center, range).filter_map(footing => {
    limb = limbs[footing.limb]
    side = Vec3.of(footing.at + limb.side_facing(footing.at, center) * (limb.radius * 0.55), 0)
    at = Point.from_mm(if site is :sheet(sheet) { sheet.settle(side) } else { side })
    if not boxes.let_see(site.at(), at) or not limb.rod().touches(at) { return none }
    if site is :sheet(sheet) and not sheet.has_slack_at(at.mm().xy()) { return none }
    Anchor { at, hold: :support(footing.limb) }
  })

  Rigger { site, anchors }
}

// The next line to try. `progress` runs from 0 to 1 as the scaffold is built, and the lines close
// in on the place where the wall will be. After many setbacks the worm is less choosy.
pub fn Rigger.propose(self, thread: Thread, progress: F32, setbacks: Int, edit rng: Rng) -> Line? {
  has_web = thread.bends.size > 80 or setbacks > 30
  is_to_silk = has_web and rng.chance(if thread.end().hold is :silk(_) { 0.45 } else { 0.8 })
  var choices = List<(Anchor, F32)>()
  for _ in 0..max(10 - setbacks / 3, 1) {
    anchor = if is_to_silk { any_silk(thread, edit rng) } else { try rng.choice(@anchors) }
    choices.push((anchor, @appeal(thread, anchor, progress) + between(edit rng, 0, 4)))
  }

  (anchor, _) = try choices.max_by(((_, appeal)) => appeal)
  (from, to) = (thread.end().at.mm(), anchor.at.mm())
  path = match @site {
    :oval(shell) => line_around(shell, from, to, progress, edit rng)
    :sheet(sheet) => {
      places = flat_loop(from, to, edit rng).map(place => sheet.settle(place))
      if not places.all(place => sheet.has_slack_at(place.xy())) { return none }
      places
    }
  }

  Line { path: path[1..path.size - 1].map(Point.from_mm) + [anchor.at], hold: anchor.hold }
}

fn any_silk(thread: Thread, edit rng: Rng) -> Anchor {
  bend = rng.below(thread.bends.size).to_size_clamped()
  Anchor { at: thread.bends[bend].at, hold: :silk(bend) }
}

// A good line is of middling length, crosses open space instead of running along a support, and
// goes where there's little silk so far.
fn Rigger.appeal(self, thread: Thread, anchor: Anchor, progress: F32) -> F32 {
  (from, to) = (thread.end().at.mm(), anchor.at.mm())
  (middle, length) = (from.mix(to, 0.5), (to - from).length())
  openness = @anchors.map(other => (other.at.mm() - middle).length()).min() else 0
  crowding = F32(thread.bends.count(bend => is_within(bend.at, anchor.at, 5000))).sqrt()
  placing = match @site {
    :oval(shell) => {
      // Early lines frame the oval, and later ones tie the frame to its surface.
      misses_by = (shell.girth_through(middle) - full_girth * (1.3 - progress * 0.4)).abs()
      stops_short = if anchor.hold is :silk(_) { shell.girth_through(to) - full_girth } else { 0 }
      misses_by * -3 - stops_short * progress * 8
    }
    :sheet(sheet) => max((to.xy() - sheet.center).length() - sheet_radius * 0.8, 0) * -0.5
  }

  min(openness, 4) + placing - crowding * 0.8 - (length - 24).abs() * 0.15 - max(6 - length, 0) * 5
}

// A line that's pulled snug around the shell-to-be, and then let go a little slack.
fn line_around(shell: Shell, from: Vec3, to: Vec3, progress: F32, edit rng: Rng) -> List<Vec3> {
  // It passes in front of the worm or behind it, whichever it's already nearer.
  side = if (from.z + to.z).abs() > 1 { (from.z + to.z).sign() } else { either_sign(edit rng) }
  lift = side * between(edit rng, 0.5, 2 + progress * 9)
  gap = between(edit rng, 0, 0.2 - progress * 0.14)
  var path = bowed_line(from, to, vec3(0, 0, lift))
  for _ in 0..20 {
    for k in 1..path.size - 1 {
      path[k] = shell.kept_outside(path[k].mix(path[k - 1].mix(path[k + 1], 0.5), 0.7), gap)
    }
  }

  sideways = Vec3.of((to - from).xy().perpendicular(), 0) * between(edit rng, -0.045, 0.045)
  waves = between(edit rng, 0, 9)
  List.filled_by(path.size, k => {
    share = F32(k) / F32(path.size - 1)
    shell.kept_outside(path[k] + sideways * (sin(share * pi) * (1 + sin(share * waves) * 0.6)), gap)
  })
}

// A sheet's lines are left in wide loops, since it may have nothing to stretch them across. On a
// stub of twig a line comes back to where it began, so it's thrown out in any direction.
fn flat_loop(from: Vec3, to: Vec3, edit rng: Rng) -> List<Vec3> {
  sideways = (to - from).xy().perpendicular() * either_sign(edit rng)
  thrown = direction(between(edit rng, 0, tau)) * max(5 - sideways.length(), 0)
  bowed_line(from, to, Vec3.of(sideways * between(edit rng, 0.02, 0.24) + thrown, 0))
}

// `bow` is how far the line's middle is from the straight.
fn bowed_line(from: Vec3, to: Vec3, bow: Vec3) -> List<Vec3> {
  length = (to - from).length().hypot(2 * bow.length())
  steps = (length / bend_spacing).ceil().to_int_clamped(2, 100)
  List.filled_by(steps + 1, k => {
    share = F32(k) / F32(steps)
    from.mix(to, share) + bow * sin(share * pi)
  })
}
