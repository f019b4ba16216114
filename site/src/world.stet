// One worm's whole work, and how far along its thread the viewer has got. The worm is only asked to
// spin as far as anyone has looked, and what it has spun never changes, so going back costs
// nothing.
import shading { Vec3 }
import ./body { Body, pupating_seconds }
import ./rules/course { Turn }
import ./rules/reeling { Reeling, Tally }
import ./rules/thread { Position, Silk, supply }
import ./scene { Scene }
import ./support { limbs_of }
import ./worm/worm { Worm, after, moves_add_up, only_grows }

// After a long jump ahead, the worm catches up by this much a frame, so that the page stays lively.
const most_per_frame = 15_000_000

// It keeps a little ahead of what's shown, since a curve is drawn from the bends on both sides.
const lead = 20_000

// While the finished cocoon is being reeled, `off` is how much of its thread has come off.
pub type World {
  pub readonly worm: Worm,
  pub readonly body: Body,
  pub readonly shown: Silk = 0,
  pub readonly reeling: Reeling? = none,
  pub readonly off: Silk = 0,
  first: ProofOnly<Worm>,
}
  // The worm is the one that was first put down, some moves later. Scrubbing decides only how many.
  claim identical(after(@first, @worm.moves), some(@worm))
  claim every method { identical(@first, old @first) }
  // Only silk that has been spun is shown, and showing it changes none.
  claim @shown <= @worm.thread.end().spent
  claim every method { @worm.thread.continues(old @worm.thread) }
  // What's reeled is the worm's own thread, once that's finished.
  claim if @reeling is some(reeling) {
    @is_finished() and reeling.is_of(@worm.thread, @worm.scaffold_end) and @off <= reeling.end
  } else {
    @off == 0
  }

// It's none if the scene has no worm, or the worm can't begin where it was put.
pub fn World.of(scene: Scene) -> World? {
  claim if result is some(world) {
    scene.worm is some(put) and world.worm.is_put_among(limbs_of(scene.supports), put)
  }

  put = try scene.worm
  seed = (put.x * 1000 + put.y * 37).to_int_clamped()
  worm = try Worm.settle(limbs_of(scene.supports), put, seed)
  World { first: proof_only(worm), worm, body: Body.lying_at(put) }
}

// Shows the thread as far as `spent`, or as near to that as it can for now. The worm's head goes
// `ease` of the way to the tip, which smooths its swings into a blur when they're too quick to
// follow.
pub fn World.show(edit self, spent: Silk, ease: F32 = 1) {
  claim @shown == min(spent, @worm.thread.end().spent)
  claim @shown == spent or @worm.is_done or @shown >= old @worm.thread.end().spent + 15_000_000
  claim @reeling is none

  (@reeling, @off) = (none, 0)
  was_spinning = @is_spinning()
  spec before = @worm.moves
  @worm.work_until(min(spent + lead, @worm.thread.end().spent + most_per_frame))
  proof moves_add_up(@first, before, @worm.moves - before)
  @shown = min(spent, @worm.thread.end().spent)

  // A worm that was out on its scaffold has to be inside by the time that any wall is shown.
  must_come_in = @is_spinning() and not was_spinning
  if must_come_in or not @is_finished() {
    @body.follow(@tip(), F32(@shown) / F32(supply), @worm.site, if must_come_in { 1 } else { ease })
  }
}

// Takes the thread off as far as `off`, or to the end of the reeling. A cocoon that isn't finished
// is spun on instead, which may take a few calls.
pub fn World.reel(edit self, off: Silk) {
  claim if @reeling is some(reeling) { @off == min(off, reeling.end) }
  claim if old @is_finished() { @reeling is not none and identical(@worm, old @worm) }

  if not @is_finished() { @show(supply) }
  if not @is_finished() { return }
  if @reeling is none {
    // A cocoon isn't reeled until its worm is a pupa.
    @rest(pupating_seconds)
    @reeling = Reeling.of(@worm.thread, @worm.scaffold_end)
  }

  if @reeling is some(reeling) { @off = min(off, reeling.end) }
}

// Spins one frame's worth toward the moment that another world shows. Returns true once it's there.
pub fn World.catch_up(edit self, other: World) -> Bool {
  claim if result { @is_level_with(other) }

  if other.reeling is not none {
    @reel(other.off)
    if @reeling is none { return false }
  } else {
    // Two finished threads differ by a few millimeters.
    goal = if other.has_spent_all() { supply } else { other.shown }
    @show(goal)
    if @shown < goal and not @is_finished() { return false }
    @rest(other.body.pupa * pupating_seconds)
  }

  // Usually it's the same thread, and the worm shouldn't be seen to jump.
  if @worm.thread.berth.room == other.worm.thread.berth.room and @tip() == other.tip() {
    @body = other.body
  }

  true
}

// Whether it has as much reeled off as another, or else shows as much thread, if it has that much.
pub spec fn World.is_level_with(self, other: World) -> Bool {
  if other.reeling is not none {
    @reeling is some(reeling) and @off == min(other.off, reeling.end)
  } else if other.has_spent_all() {
    @reeling is none and @is_finished()
  } else {
    @reeling is none and (@shown == other.shown or @is_finished() and @shown < other.shown)
  }
}

fn World.has_spent_all(self) -> Bool { @is_finished() and not @worm.has_given_up() }

// It's none unless the cocoon is being reeled.
pub fn World.tally(self) -> Tally? {
  claim if @reeling is some(reeling) { result == reeling.tally(@off) } else { result is none }
  claim if result is some(tally) {
    tally.reeled + tally.waste == @off and @off + tally.left == @worm.thread.end().spent
  }

  if @reeling is some(reeling) { reeling.tally(@off) } else { none }
}

// Time passes for a worm that has finished, though there's no more thread to show.
pub fn World.rest(edit self, seconds: F32) {
  if @is_finished() { @body.pupate(@worm.site, seconds) }
}

pub fn World.is_finished(self) -> Bool { @worm.is_done and @shown == @worm.thread.end().spent }

// What's shown is the start of the thread, as far as this position.
pub fn World.tip_position(self) -> Position {
  claim result.is_along(@worm.thread.bends, @shown)

  @worm.thread.position_at(@shown)
}

// How many bends are shown. The fraction is how far the tip is toward the next.
pub fn World.progress(self) -> F64 { @progress_at(@tip_position()) }

// How many have been reeled off, and so are left out.
pub fn World.bends_off(self) -> F64 { @progress_at(@worm.thread.position_at(@off)) }

fn World.progress_at(self, position: Position) -> F64 {
  bends = @worm.thread.bends
  next = bends.get(position.bend + 1) else return F64(position.bend)
  F64(position.bend) + F64(position.past) / F64(next.spent - bends[position.bend].spent)
}

// Where the thread that's shown comes to an end.
pub fn World.tip(self) -> Vec3 { @place_at(@tip_position()) }

// What a close-up follows: the worm's head, or the place where the thread leaves the cocoon.
pub fn World.focus(self) -> Vec3 {
  if @reeling is none { @body.joints[0] } else { @place_at(@worm.thread.position_at(@off)) }
}

fn World.place_at(self, position: Position) -> Vec3 {
  (bends, k) = (@worm.thread.bends, position.bend)
  share = F32(@progress_at(position) - F64(k))
  bends[k].at.mm().mix(bends[min(k + 1, bends.size - 1)].at.mm(), share)
}

// Whether the scaffold is finished, at the moment that's shown.
pub fn World.is_spinning(self) -> Bool {
  @worm.spinner is not none and @shown >= @worm.thread.bends[@worm.scaffold_end].spent
}

// The worm's latest choice of a patch, at the moment that's shown.
pub fn World.last_turn(self) -> read Turn? { @turn_at(@shown) }

// Each patch's thickness, less what has been reeled off it. Like the map of a wall that's being
// spun, it changes at each place where the worm turned.
pub fn World.thicknesses_left(self) -> List<Int> {
  some(spinner) = @worm.spinner else return []
  (patches, turn) = (spinner.course.wall.patches, @turn_at(@off))
  List.filled_by(
    patches.size,
    k => patches[k].thickness - (turn.map(then => then.thicknesses[k]) else 0),
  )
}

fn World.turn_at(self, spent: Silk) -> read Turn? {
  some(spinner) = @worm.spinner else return none
  turns = spinner.course.turns
  turns.get(turns.partition_point(turn => turn.spent <= spent) - 1)
}

// However two viewers of one scene have scrubbed, they're looking at the same thread. One may have
// had more of it spun.
pub proof fn one_thread_by_any_route(a: World, b: World) {
  require identical(a.first, b.first)
  claim a.worm.thread.continues(b.worm.thread) or b.worm.thread.continues(a.worm.thread)

  only_grows(a.first, min(a.worm.moves, b.worm.moves), max(a.worm.moves, b.worm.moves))
}
