// A silkworm at work. It plans its own moves, but lays them all through a Thread, which turns down
// any that would break a rule.
import random { Rng }
import shading { Vec2, Vec3 }
import ../rules/point { Point }
import ../rules/room { Room }
import ../rules/thread { Berth, Thread }
import ../support { Limb }
import ./rigging { Rigger }
import ./survey { Site, survey }

// The scaffold takes the first 5 m of silk.
pub const scaffold_silk = 5_000_000

// It gives up after this many moves in a row have come to nothing.
const patience = 300

pub type Worm {
  pub readonly site: Site,
  pub readonly thread: Thread,
  pub readonly is_done: Bool = false,
  rigger: Rigger,
  setbacks: Int = 0,
  rng: Rng,
}

// Puts a worm down, and has it make its first fastening. It's none if there's nothing to reach.
pub fn Worm.settle(limbs: [Limb], put: Vec2, seed: Int) -> Worm? {
  site = try survey(limbs, put)
  room: Room = if site is :oval(shell) { :chamber(shell.chamber) } else { :in_front }
  berth = Berth { at: Point.from_mm(Vec3.of(site.center(), 0)), room, rods: limbs.map(Limb.rod) }
  rigger = Rigger.new(site, limbs)
  first = try rigger.anchors.min_by(anchor => (anchor.at.mm().xy() - put).length())
  :support(rod) = first.hold else return none
  Worm { site, thread: try Thread.start(berth, rod, first.at), rigger, rng: random.new(seed) }
}

// Makes one move, which may come to nothing.
pub fn Worm.work(edit self) {
  if @is_done { return }
  @setbacks = if @rig() { 0 } else { @setbacks + 1 }
  @is_done = @setbacks > patience or @thread.end().spent >= scaffold_silk
}

fn Worm.rig(edit self) -> Bool {
  progress = F32(@thread.end().spent) / F32(scaffold_silk)
  line = @rigger.propose(@thread, progress, edit @rng) else return false
  @thread.lay(line.path, line.hold)
}
