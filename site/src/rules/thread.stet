// The thread, and the rules that it keeps. The worm only proposes where to go next. No other module
// can write a Thread's fields, so these rules hold whatever the worm does.
import ./barrier { missed_all_along }
import ./card { Card }
import ./joint { misses_seams, seam_between }
import ./point { Point, distance, is_within }
import ./rod { Rod }
import ./room { Room, clear_all_along }

// The worm's silk glands hold 600 m, and it can stretch 42 mm from where it has settled.
pub const supply = 600_000_000
pub const reach = 42_000

pub type Silk = Int where 0 <= it <= supply

// What a place on the thread is fastened to, if anything: a rod, or an earlier bend.
pub type Hold = loose | support(rod: Size) | silk(bend: Size)

// The thread runs straight from each bend to the next. `spent` is the silk that it took to get
// here.
pub data Bend { at: Point, spent: Silk, hold: Hold = :loose }

// Where the worm has settled, and what it has to work with.
pub data Berth { at: Point, room: Room, rods: List<Rod>, cards: List<Card> = [] }

pub type Thread {
  pub readonly berth: Berth,
  pub readonly bends: List<Bend>,
  pub readonly left: Silk,
} where bends.size > 0
  // It starts on a support, and its far end is always fastened.
  claim @bends[0].spent == 0 and @bends[0].hold is :support(_)
  claim @bends[@bends.size - 1].hold != :loose
  // It's one path, and the silk that has left the worm is that path's length.
  claim every k in 1..@bends.size {
    @bends[k].spent == @bends[k - 1].spent + distance(@bends[k - 1].at, @bends[k].at)
  }
  claim @left + @bends[@bends.size - 1].spent == 600_000_000
  // Each fastening is on a support or on earlier silk, and nothing is beyond the worm's reach.
  claim every k, bend in @bends {
    match bend.hold {
      :loose => true
      :support(rod) => rod < @berth.rods.size and @berth.rods[rod].touches(bend.at)
      :silk(earlier) => earlier < k and @bends[earlier].at == bend.at
    }
  }
  // That silk was there before the move began: the move that laid it had ended, in a fastening.
  claim every k, bend in @bends {
    if bend.hold is :silk(earlier) {
      any ended in earlier..k { @bends[ended].hold != :loose }
    }
  }
  claim every bend in @bends { is_within(@berth.at, bend.at, 42_000) }
  // No stretch of it passes through the worm's room.
  claim every k in 1..@bends.size { @berth.room.is_clear_of(@bends[k - 1].at, @bends[k].at) }
  // Or through the wall of a box, or a joint between two walls.
  claim every k in 1..@bends.size { @berth.misses_cards(@bends[k - 1].at, @bends[k].at) }

// Starts a thread at a place on a rod. It's none if the worm couldn't fasten it there.
pub fn Thread.start(take berth: Berth, rod: Size, at: Point) -> Thread? {
  if not berth.can_tie(rod, at) or not berth.allows(at, at) { return none }
  Thread { berth, bends: [Bend { at, spent: 0, hold: :support(rod) }], left: supply }
}

pub fn Thread.end(self) -> Bend { @bends[@bends.size - 1] }

fn Berth.can_tie(self, rod: Size, at: Point) -> Bool { rod < @rods.size and @rods[rod].touches(at) }

fn Berth.allows(self, from: Point, to: Point) -> Bool {
  is_within(@at, to, reach) and @room.is_clear_of(from, to) and @misses_cards(from, to)
}

fn Berth.misses_cards(self, from: Point, to: Point) -> Bool {
  @cards.all(card => card.middle_line().is_missed_by(from, to)) and misses_seams(@cards, from, to)
}

fn Thread.can_fasten(self, at: Point, hold: Hold) -> Bool {
  match hold {
    :loose => false
    :support(rod) => @berth.can_tie(rod, at)
    :silk(bend) => bend < @bends.size and @bends[bend].at == at
  }
}

// Draws the thread through each place of `path`, and fastens it at the last. If that would break a
// rule, or take more silk than is left, it lays nothing and returns false.
pub fn Thread.lay(edit self, path: [Point], hold: Hold) -> Bool {
  claim result == old @can_lay(path, hold)
  claim if not result { identical(self, old self) }
  claim identical(@berth, old @berth)
  claim every k, bend in old @bends { @bends[k] == bend }
  claim if result {
    @bends.size == old @bends.size + path.size and @end().hold == hold
  }

  claim if result {
    every k, at in path { @bends[old @bends.size + k].at == at }
  }

  // A move is fastened just once, and never to itself.
  claim every k in old @bends.size..@bends.size - 1 { @bends[k].hold == :loose }
  claim if result and hold is :silk(earlier) { earlier < old @bends.size }

  if not @can_lay(path, hold) { return false }
  for k, at in path {
    invariant every laid in old @bends.size..@bends.size {
      laid == old @bends.size + path.size - 1 or @bends[laid].hold == :loose
    }

    last = @bends[@bends.size - 1]
    length = distance(last.at, at)
    @left -= length
    @bends.push(Bend {
      at,
      spent: last.spent + length,
      hold: if k == path.size - 1 { hold } else { :loose },
    })
  }

  true
}

fn Thread.can_lay(self, path: [Point], hold: Hold) -> Bool {
  last = path.last() else return false
  from = @end().at
  @can_fasten(last, hold)
    and path.size.all_below(k => @berth.allows(before(from, path, k), path[k]))
    and length_of(from, path) <= @left
}

// Where the thread is just before it reaches place number k of a path.
fn before(from: Point, path: [Point], k: Int) -> Point {
  if k == 0 { from } else { path[k - 1] }
}

fn length_of(from: Point, path: [Point]) -> Int {
  var length = 0
  for k, at in path { length += distance(before(from, path, k), at) }
  length
}

// The last bend that the thread had reached when this much silk had been spent.
pub fn Thread.bend_at(self, spent: Silk) -> Size {
  claim result < @bends.size and @bends[result].spent <= spent
  claim result + 1 == @bends.size or spent < @bends[result + 1].spent

  (@bends.partition_point(bend => bend.spent <= spent) - 1).to_size_clamped()
}

// A place on the thread, which is `past` micrometers beyond a bend.
pub data Position { bend: Size, past: Int }

// The place that the thread had reached when this much silk had been spent.
pub fn Thread.position_at(self, spent: Silk) -> Position {
  proved require spent <= @end().spent
  claim result.is_along(@bends, spent)

  bend = @bend_at(spent)
  proof spent_is_length(self, bend)
  Position { bend, past: spent - @bends[bend].spent }
}

// Whether it's on the path through these bends, and this far from the path's start.
pub spec fn Position.is_along(self, bends: [Bend], length: Int) -> Bool {
  @bend < bends.size
    and length_up_to(bends, @bend) + @past == length
    and if @bend + 1 == bends.size {
      @past == 0
    } else {
      0 <= @past < distance(bends[@bend].at, bends[@bend + 1].at)
    }
}

// The length of the path from the first bend to bend number `last`.
spec fn length_up_to(bends: [Bend], last: Int) -> Int {
  if last <= 0 or last >= bends.size { return 0 }
  length_up_to(bends, last - 1) + distance(bends[last - 1].at, bends[last].at)
}

proof fn spent_is_length(thread: Thread, last: Size) {
  require last < thread.bends.size
  claim thread.bends[last].spent == length_up_to(thread.bends, last)

  if last > 0 { spent_is_length(thread, last - 1) }
}

pub proof fn spent_in_order(thread: Thread, earlier: Size, later: Size) {
  require earlier <= later < thread.bends.size
  claim thread.bends[earlier].spent <= thread.bends[later].spent

  if later > earlier { spent_in_order(thread, earlier, later - 1) }
}

// Whether it's an earlier thread, with nothing changed and perhaps more added.
pub spec fn Thread.continues(self, earlier: Thread) -> Bool {
  identical(@berth, earlier.berth)
    and earlier.bends.size <= @bends.size
    and every k, bend in earlier.bends { @bends[k] == bend }
}

// The worm is never wrapped in its own silk: no place on any stretch of the thread is in its room.
// The place is the mix of `s` parts of one bend with `t` parts of the next.
pub proof fn never_in_the_room(thread: Thread, k: Size, s: Size, t: Size) {
  require k + 1 < thread.bends.size

  spec (a, b) = (thread.bends[k].at, thread.bends[k + 1].at)
  claim not thread.berth.room.holds(a.x * s + b.x * t, a.y * s + b.y * t, a.z * s + b.z * t, s + t)

  clear_all_along(thread.berth.room, a, b, s, t)
}

// Nor is any place on any stretch in the middle line of a box's wall, or above or below it.
pub proof fn never_through_a_box(
  thread: Thread,
  k: Size,
  card: Card,
  s: Size,
  t: Size,
  u: Size,
  v: Size,
) {
  require k + 1 < thread.bends.size and thread.berth.cards.has(card)

  spec (a, b) = (thread.bends[k].at, thread.bends[k + 1].at)
  claim not card.middle_line().meets(a, b, s, t, u, v)

  missed_all_along(card.middle_line(), a, b, s, t, u, v)
}

// Or in the seam that joins the middle lines of two walls that touch, or above or below that.
pub proof fn never_through_a_joint(
  thread: Thread,
  k: Size,
  card: Card,
  other: Card,
  s: Size,
  t: Size,
  u: Size,
  v: Size,
) {
  require k + 1 < thread.bends.size
  require thread.berth.cards.has(card) and thread.berth.cards.has(other)

  spec (a, b) = (thread.bends[k].at, thread.bends[k + 1].at)
  claim if seam_between(card, other) is some(seam) { not seam.meets(a, b, s, t, u, v) }

  if seam_between(card, other) is some(seam) { missed_all_along(seam, a, b, s, t, u, v) }
}
