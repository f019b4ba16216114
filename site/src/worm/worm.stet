// A silkworm at work. It plans its own moves, but lays them all through a Thread, which turns down
// any that would break a rule.
import random { Rng }
import shading { Vec2, Vec3 }
import ../rules/course { stays_true }
import ../rules/joint { joints_let_by }
import ../rules/point { Point }
import ../rules/room { Room }
import ../rules/thread { Bend, Berth, Silk, Thread, supply }
import ../support { Limb }
import ./boxes { Boxes }
import ./rigging { Line, Rigger }
import ./spinning { Spinner }
import ./survey { Site, is_near_enough, survey }

// The scaffold takes the first 5 m of silk.
pub const scaffold_silk = 5_000_000

// It stops when it hasn't the silk for another eight.
const shortest_eight = 25_000

// It gives up after this many moves in a row have each laid less than a millimeter.
const patience = 300
const shortest_move = 1000

// The scaffold runs as far as bend number `scaffold_end`, where the first figure eight starts.
pub type Worm {
  pub readonly site: Site,
  pub readonly thread: Thread,
  pub readonly scaffold_end: Size = 0,
  pub readonly is_done: Bool = false,
  pub readonly spinner: Spinner? = none,
  pub readonly moves: Size = 0,
  rigger: Rigger,
  setbacks: Int = 0,
  rng: Rng,
}
  // The room that's kept clear is the one that it spins around, and its reach is from there.
  claim match @site {
    :oval(shell) =>
      @thread.berth.room == :chamber(shell.chamber) and @thread.berth.at == shell.chamber.center
    :sheet(sheet) => @thread.berth.room == :in_front and @thread.berth.at == sheet.at
  }
  // It has room to curl up there.
  claim every card in @thread.berth.cards { card.leaves_room_at(@thread.berth.at) }
  claim identical(@rigger.site, @site)
  claim if @spinner is some(spinner) { identical(spinner.site, @site) }
  // It stays where it has settled, among the same supports, and only ever adds to its thread.
  claim every method {
    identical(@site, old @site) and @thread.continues(old @thread)
  }
  // It stops just when it has given up, or has less than 25 mm of silk left.
  claim @is_done == (@setbacks > patience or @thread.left < 25_000)
  // It steers by the thread that it has really laid, with none of it left out.
  claim if @spinner is some(spinner) { spinner.course.is_true_to(@thread.bends) }
  // All of its thread is scaffold until it has begun its wall.
  claim @scaffold_end < @thread.bends.size
  claim if @spinner is none { @scaffold_end == @thread.bends.size - 1 }
  // Only its scaffold is tied to supports.
  claim every k in @scaffold_end + 1..@thread.bends.size {
    @thread.bends[k].hold is not :support(_)
  }
  // Once it has begun its wall, it never goes back to the scaffold.
  claim every method {
    if old @spinner is not none { @spinner is not none and @scaffold_end == old @scaffold_end }
  }

// Puts a worm down, and has it make its first fastening. It's none if there's nothing to reach.
pub fn Worm.settle(limbs: [Limb], put: Vec2, seed: Int) -> Worm? {
  claim if result is some(worm) { worm.is_put_among(limbs, put) and worm.moves == 0 }

  site = try survey(limbs, put)
  room: Room = if site is :oval(shell) { :chamber(shell.chamber) } else { :in_front }
  boxes = Boxes.among(limbs)
  berth = Berth { at: site.at(), room, rods: limbs.map(Limb.rod), cards: boxes.cards }
  rigger = Rigger.new(site, limbs, boxes)
  first = try rigger.anchors
    .filter(anchor => boxes.let_reach(berth.at, anchor.at))
    .min_by(anchor => (anchor.at.mm().xy() - put).length())
  :support(rod) = first.hold else return none
  Worm { site, thread: try Thread.start(berth, rod, first.at), rigger, rng: random.new(seed) }
}

// Whether it has settled near where it was put, and its thread's supports and walls are these. It
// went through none of their joints to get there, or from there to its first fastening.
pub spec fn Worm.is_put_among(self, limbs: [Limb], put: Vec2) -> Bool {
  is_near_enough(@site, Point.from_mm(Vec3.of(put, 0)))
    and @thread.berth.rods == limbs.map(Limb.rod)
    and @thread.berth.cards == limbs.filter_map(Limb.card)
    and joints_let_by(@thread.berth.cards, Point.from_mm(Vec3.of(put, 0)), @site.at())
    and joints_let_by(@thread.berth.cards, @site.at(), @thread.bends[0].at)
}

// Works on until this much silk has been spent, or it's done.
pub fn Worm.work_until(edit self, spent: Int) {
  claim @is_done or @thread.end().spent >= spent
  claim @moves >= old @moves and identical(after(old self, @moves - old @moves), some(self))
  claim terminates

  while not @is_done and @thread.end().spent < spent {
    invariant @moves >= old @moves and identical(after(old self, @moves - old @moves), some(self))
    decreases (@thread.left, max(patience + 1 - @setbacks, 0))

    @work()
  }
}

// Works on until the scaffold is finished, or more than `most` of it has been laid.
pub fn Worm.work_on_scaffold(edit self, most: Silk = supply) {
  while @spinner is none and not @is_done and @thread.end().spent <= most {
    @work_until(@thread.end().spent + 1)
  }
}

// The bends of its figure eights.
pub fn Worm.wall_bends(self) -> [Bend] { @thread.bends[@scaffold_end + 1..] }

// Makes one move, which is a line of the scaffold or a figure eight. It may come to nothing.
fn Worm.work(edit self) {
  claim @moves == old @moves + 1

  // No figure eight is counted as scaffold.
  claim if @spinner is not none { @scaffold_end == old @scaffold_end }

  // Each move uses up some silk or some patience, which is why the work comes to an end.
  claim @thread.left < old @thread.left
    or @thread.left == old @thread.left and @setbacks > old @setbacks

  @moves += 1
  if @spinner is none and @is_ready_to_spin() { @spinner = Spinner.new(@site, @thread) }

  proposal: Line? = if edit @spinner is some(spinner) {
    spinner.propose(@thread, edit @rng)
  } else {
    progress = min(F32(@thread.end().spent) / F32(scaffold_silk), 1)
    @rigger.propose(@thread, progress, @setbacks, edit @rng)
  }

  had = @thread.left
  spec before = @thread.bends
  if proposal is some(line) { _ = @thread.lay(line.path, line.hold) }
  if @spinner is none { @scaffold_end = @thread.bends.size - 1 }
  prove if @spinner is some(spinner) { spinner.course.is_true_to(@thread.bends) } by {
    if @spinner is some(spinner) { stays_true(spinner.course, before, @thread.bends) }
  }

  @setbacks = if had - @thread.left >= shortest_move { 0 } else { @setbacks + 1 }
  @is_done = @setbacks > patience or @thread.left < shortest_eight
}

pub fn Worm.has_given_up(self) -> Bool { @setbacks > patience }

// The wall is begun from a line of the scaffold that runs where the wall will be.
fn Worm.is_ready_to_spin(self) -> Bool {
  head = @thread.end().at.mm()
  @thread.end().spent >= scaffold_silk
    and (@site.settle(head, 0) - head).length() < 1.5
    and (head.xy() - @site.center()).length() < 20
}

// A worm's life has only one course: this is what it is after so many more moves.
pub spec fn after(worm: Worm, moves: Int) -> Worm? {
  if moves <= 0 { return worm }
  (try after(worm, moves - 1)).moved()
}

fn Worm.moved(self) -> Worm? {
  var next = copy self
  next.work()
  next
}

pub proof fn moves_add_up(worm: Worm, first: Size, then: Size) {
  claim if after(worm, first) is some(midway) {
    identical(after(worm, first + then), after(midway, then))
  }

  if then > 0 { moves_add_up(worm, first, then - 1) }
}

// Later in its life, its thread is the same one, only longer.
pub proof fn only_grows(worm: Worm, fewer: Size, more: Size) {
  require fewer <= more
  claim if after(worm, fewer) is some(earlier) and after(worm, more) is some(later) {
    later.thread.continues(earlier.thread)
  }

  if more > fewer { only_grows(worm, fewer, more - 1) }
}
