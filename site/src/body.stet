// The worm's body: a chain of joints that follows its head, and curls up to fit its room.
import math { pi }
import shading { Vec2, Vec3, direction, mix, sin, vec2, vec3 }
import ./worm/sheet { Sheet }
import ./worm/shell { Shell }
import ./worm/survey { Site, body_radius }

pub const joint_count = 14

pub const pupating_seconds: F32 = 6

const longest_link: F32 = 2.5
const shortest_link: F32 = 1.75

// The radius of the tightest circle that its middle can bend round, in millimeters.
const tightest_curl: F32 = 4.8

// The body's radius at each joint, as a share of its thickest. A silkworm has a small head, and a
// hump just behind it.
const profile: [F32; joint_count] = [
  0.4, 0.74, 1.0, 0.93, 0.88, 0.92, 0.96, 0.98, 0.98, 0.96, 0.92, 0.86, 0.76, 0.55,
]

const pupa_profile: [F32; joint_count] = [
  0.75, 1.0, 1.2, 1.32, 1.4, 1.44, 1.44, 1.4, 1.3, 1.16, 1.0, 0.8, 0.58, 0.32,
]

// `spent` is the share of its silk that it has used, which is what makes it shrink, and `pupa` goes
// from 0 to 1 once the work is over. `unrest` is how far its head has lately been moving in a
// frame. The body goes on settling until that dies away.
pub type Body {
  pub readonly joints: List<Vec3>,
  pub readonly spent: F32 = 0,
  pub readonly pupa: F32 = 0,
  unrest: F32 = 0,
}

// A worm that has just been put down lies in a gentle curve. Until it finds something to tie to, it
// casts about with its head as `time` goes by.
pub fn Body.lying_at(middle: Vec2, time: F32 = 0) -> Body {
  var joints = List<Vec3>(), at = middle + vec2(-15, 4), heading: F32 = -0.6
  for k in 0..joint_count {
    joints.push(Vec3.of(at, 0))
    heading += 0.09 + sin(time * 1.9 - F32(k) * 0.3) * 0.3 * (F32(k) / joint_count).powi(3)
    at += direction(heading) * longest_link
  }

  Body { joints: joints.reversed() }
}

pub fn Body.radius(self, joint: Int) -> F32 {
  mix(profile[joint] * mix(1, 0.9, @spent), pupa_profile[joint], @pupa) * body_radius
}

fn Body.link(self) -> F32 { mix(longest_link, shortest_link, @spent.sqrt()) }

// Moves the body on by one frame, with its head going `ease` of the way to the tip of the thread.
pub fn Body.follow(edit self, tip: Vec3, spent: F32, site: Site, ease: F32) {
  (@spent, @pupa) = (spent, 0)

  // The thread comes from under the head, so the head stays just on the worm's side of it.
  target = @joints[0].mix(tip - site.normal(tip) * @radius(0), ease)

  // A long move is taken in short steps, so that the body trails after the head.
  @unrest = max(@unrest * 0.9, (target - @joints[0]).length())
  steps = (@unrest / 0.25 - 0.02).ceil().to_int_clamped(0, 60)
  start = @joints[0]
  for step in 1..=steps {
    @relax()
    @unkink()
    @trail(start.mix(target, F32(step) / F32(steps)))
    match site {
      :oval(shell) => @curl_up(shell)
      :sheet(sheet) => @lie_on(sheet)
    }
  }
}

// With its silk spent, it lies down straight in the middle of its work, and becomes a pupa.
pub fn Body.pupate(edit self, site: Site, seconds: F32) {
  lying = (@joints[0] - @joints[joint_count - 1]).xy()
  axis = match site {
    :oval(shell) => if shell.axis.dot(lying) < 0 { -shell.axis } else { shell.axis }
    :sheet(_) => lying.normalize_or_zero()
  }

  (@spent, @pupa) = (1, min(@pupa + seconds / pupating_seconds, 1))
  for k, edit joint in @joints {
    bed = Vec3.of(site.center() + axis * ((F32(joint_count - 1) / 2 - F32(k)) * 1.6), 0)
    clear = if site is :sheet(sheet) { sheet.lying_on(bed, body_radius * 1.5) } else { bed }
    joint = joint.mix(clear, min(seconds, 1))
  }
}

// It relaxes toward a smooth curve, and its hind end toward the level of the supports.
fn Body.relax(edit self) {
  for k in 1..joint_count - 1 {
    bend = @joints[k - 1].mix(@joints[k + 1], 0.5) - @joints[k]
    @joints[k - 1] -= bend * 0.15
    @joints[k] += bend * 0.3
    @joints[k + 1] -= bend * 0.15
  }

  for k, edit joint in @joints { joint.z *= 1 - F32(k) * 0.008 }
}

// No two joints come closer than they would on the tightest curl, so it can't fold or knot.
fn Body.unkink(edit self) {
  for links in 2..joint_count {
    chord = 2 * tightest_curl * sin(min(F32(links) * @link() / (2 * tightest_curl), pi / 2))
    for k in links..joint_count {
      apart = @joints[k] - @joints[k - links]
      push = apart.normalize_or_zero() * (max(chord - apart.length(), 0) * 0.2)
      @joints[k] += push
      @joints[k - links] -= push
    }
  }
}

// Each joint is one link from the next. Going from the tail first lets a tail that's against the
// wall push back on the rest, and going from the head last keeps the head where it's wanted.
fn Body.trail(edit self, head: Vec3) {
  for k in reverse 1..joint_count { @joints[k - 1] = @one_link_from(@joints[k], @joints[k - 1]) }
  @joints[0] = head
  for k in 1..joint_count { @joints[k] = @one_link_from(@joints[k - 1], @joints[k]) }
}

fn Body.one_link_from(self, anchor: Vec3, place: Vec3) -> Vec3 {
  anchor + ((place - anchor).normalize() else vec3(1, 0, 0)) * @link()
}

// It leans out of its chamber only as far as it has to, for its head to get where it is.
fn Body.curl_up(edit self, shell: Shell) {
  lean = (@joints[0] - shell.tucked_in(@joints[0], body_radius)).length()
  for k in 1..joint_count {
    inside = shell.tucked_in(@joints[k], @radius(k))
    (out, allowed) = (@joints[k] - inside, max(lean - F32(k) * @link() * 0.95, 0))
    @joints[k] = inside + out.normalize_or_zero() * min(out.length(), allowed)
  }
}

// Its tail keeps toward the middle of the sheet, where it has something to hold.
fn Body.lie_on(edit self, sheet: Sheet) {
  @joints[joint_count - 1] = @joints[joint_count - 1].mix(Vec3.of(sheet.center, 0), 0.012)
  for k in 1..joint_count { @joints[k] = sheet.lying_on(@joints[k], @radius(k)) }
}
