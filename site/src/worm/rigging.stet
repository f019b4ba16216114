// The scaffold: long, loose lines from support to support, and then between the lines themselves.
import math { pi, tau }
import random { Rng }
import shading { Vec3, direction, sin, vec3 }
import ../rules/point { Point }
import ../rules/thread { Hold, Thread }
import ../support { Limb, is_blocked }
import ./chance { between, either_sign }
import ./sheet { sheet_radius }
import ./shell { Shell, full_girth }
import ./survey { Site, easy_reach, footings_near }

// A line bends about this often, in millimeters. Later silk can be fastened at any bend.
const bend_spacing: F32 = 1.4

// A place where the thread could be fastened.
pub data Anchor { at: Point, hold: Hold }

// A path for the thread, and what to fasten it to at the end.
pub data Line { path: List<Point>, hold: Hold }

pub type Rigger { site: Site, pub readonly anchors: List<Anchor> }

pub fn Rigger.new(take site: Site, limbs: [Limb]) -> Rigger {
  center = site.center()
  range = if site is :oval(_) { easy_reach } else { sheet_radius }
  anchors = footings_near(limbs, center, range).filter_map(footing => {
    limb = limbs[footing.limb]
    side = Vec3.of(footing.at + limb.side_facing(footing.at, center) * (limb.radius * 0.55), 0)
    at = Point.from_mm(if site is :sheet(sheet) { sheet.settle(side) } else { side })
    if is_blocked(limbs, center, at.mm().xy()) or not limb.rod().touches(at) { return none }
    Anchor { at, hold: :support(footing.limb) }
  })

  Rigger { site, anchors }
}

// The next line to try. `progress` runs from 0 to 1 as the scaffold is built, and the lines close
// in on the place where the wall will be. After many setbacks the worm is less choosy.
pub fn Rigger.propose(self, thread: Thread, progress: F32, setbacks: Int, edit rng: Rng) -> Line? {
  from = thread.end().at.mm()
  is_to_silk = (thread.bends.size > 80 or setbacks > 30)
    and rng.chance(if thread.end().hold is :silk(_) { 0.35 } else { 0.65 })
  var choices = List<(Anchor, F32)>()
  for _ in 0..max(10 - setbacks / 3, 1) {
    anchor = if is_to_silk { any_silk(thread, edit rng) } else { try rng.choice(@anchors) }
    choices.push((anchor, @appeal(from, anchor.at.mm(), progress) + between(edit rng, 0, 5)))
  }

  (anchor, _) = try choices.max_by(((_, appeal)) => appeal)
  var path = slack_line(from, anchor.at.mm(), @slack(from, anchor.at.mm(), edit rng))
  match @site {
    :oval(shell) => drape(edit path, shell, between(edit rng, 0.01, 0.3 - progress * 0.2))
    :sheet(sheet) => path = path.map(place => sheet.settle(place))
  }

  Line { path: path[1..path.size - 1].map(Point.from_mm) + [anchor.at], hold: anchor.hold }
}

fn any_silk(thread: Thread, edit rng: Rng) -> Anchor {
  bend = rng.below(thread.bends.size).to_size_clamped()
  Anchor { at: thread.bends[bend].at, hold: :silk(bend) }
}

// A good line is of middling length, and crosses open space instead of running along a support.
fn Rigger.appeal(self, from: Vec3, to: Vec3, progress: F32) -> F32 {
  (middle, length) = (from.mix(to, 0.5), (to - from).length())
  openness = @anchors.map(anchor => (anchor.at.mm() - middle).length()).min() else 0
  placing = match @site {
    :oval(shell) => (shell.girth_through(middle) - full_girth * (1.35 - progress * 0.4)).abs() * -6
    :sheet(sheet) => max((to.xy() - sheet.center).length() - sheet_radius * 0.8, 0) * -0.5
  }

  min(openness, 4) + placing - (length - 26).abs() * 0.15 - max(6 - length, 0) * 5
}

// How far the middle of a line hangs from the straight. A sheet's lines are left in wide, flat
// loops, since it may have nothing to stretch them across.
fn Rigger.slack(self, from: Vec3, to: Vec3, edit rng: Rng) -> Vec3 {
  sideways = Vec3.of((to - from).xy().perpendicular(), 0) * either_sign(edit rng)
  if @site is :sheet(_) {
    // On a stub of twig, a line comes back to where it began, so it's thrown out in any direction.
    thrown = Vec3.of(direction(between(edit rng, 0, tau)), 0) * max(5 - sideways.length(), 0)
    return sideways * between(edit rng, 0.02, 0.24) + thrown
  }

  // A line goes round the worm on whichever side it's already nearer.
  depth = from.z + to.z
  side = if depth.abs() > 1 { depth.sign() } else { either_sign(edit rng) }
  sideways * between(edit rng, 0, 0.05) + vec3(0, 0, side * between(edit rng, 0.5, 4))
}

fn slack_line(from: Vec3, to: Vec3, slack: Vec3) -> List<Vec3> {
  length = (to - from).length().hypot(2 * slack.length())
  steps = (length / bend_spacing).ceil().to_int_clamped(2, 100)
  List.filled_by(steps + 1, k => {
    share = F32(k) / F32(steps)
    from.mix(to, share) + slack * sin(share * pi)
  })
}

// Pulls a line snug around the outside of the shell-to-be, leaving `gap` more girth.
fn drape(edit path: List<Vec3>, shell: Shell, gap: F32) {
  for _ in 0..24 {
    for k in 1..path.size - 1 {
      eased = path[k].mix(path[k - 1].mix(path[k + 1], 0.5), 0.7)
      girth = shell.outer_girth(eased) + gap
      path[k] = if shell.girth_through(eased) < girth {
        shell.at_girth(eased, girth)
      } else {
        eased
      }
    }
  }
}
