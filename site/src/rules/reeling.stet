// What comes off a finished cocoon. The thread comes off in the order that it was laid, so every
// place here is a distance along it.
import ./pressing { is_pressed, pressed_among }
import ./thread { Bend, Silk, Thread, spent_in_order }

// The silk after 570 m is too thin to reel, and a length under 10 m is too short.
pub const reelable = 570_000_000
const shortest_length = 10_000_000

pub data Length { from: Silk, to: Silk }

// `scaffold` is where the scaffold ends, and `pressed` has the pressed bends after that. `lengths`
// has just those that go to the reel.
pub type Reeling {
  pub readonly scaffold: Silk,
  pub readonly end: Silk,
  pub readonly spent: Silk,
  pub readonly pressed: List<Bend>,
  pub readonly lengths: List<Length>,
}
  claim @end == min(@spent, 570_000_000)
  // A length goes to the reel just when it's whole and long enough, and it goes there only once.
  claim every length in @lengths { is_fit(length, @scaffold, @pressed, @end) }
  claim every length: Length {
    if is_fit(length, @scaffold, @pressed, @end) { @lengths.has(length) }
  }
  claim every k in 1..@lengths.size { @lengths[k - 1].to <= @lengths[k].from }

// Whether it runs at least 10 m, from the scaffold's end or a break to the next break or the end.
spec fn is_fit(length: Length, scaffold: Silk, breaks: [Bend], end: Silk) -> Bool {
  scaffold <= length.from
    and length.from + 10_000_000 <= length.to <= end
    and (length.from == scaffold or breaks.any(bend => bend.spent == length.from))
    and (length.to == end or breaks.any(bend => bend.spent == length.to))
    and every bend in breaks { not (length.from < bend.spent < length.to) }
}

// The scaffold runs as far as bend number `scaffold_end`.
pub fn Reeling.of(thread: Thread, scaffold_end: Size) -> Reeling {
  claim result.is_of(thread, scaffold_end)

  (scaffold, spent) = (thread.bends[scaffold_end].spent, thread.end().spent)
  end = min(spent, reelable)
  pressed = pressed_among(thread.bends[scaffold_end + 1..], thread.berth)

  // The breaks are in order, since the bends are.
  prove every j in 0..thread.bends.size {
    every i in 0..j { thread.bends[i].spent <= thread.bends[j].spent }
  }

  Reeling { scaffold, end, spent, pressed, lengths: fit_lengths(scaffold, pressed, end) }
}

// Whether it's this thread that comes off, with a break at each pressed bend after its scaffold.
pub spec fn Reeling.is_of(self, thread: Thread, scaffold_end: Size) -> Bool {
  scaffold_end < thread.bends.size
    and @scaffold == thread.bends[scaffold_end].spent
    and @spent == thread.end().spent
    and @pressed
      == thread.bends[scaffold_end + 1..].filter(bend => is_pressed(bend.at, thread.berth))
}

fn fit_lengths(scaffold: Silk, breaks: [Bend], end: Silk) -> List<Length> {
  proved require every bend in breaks { scaffold <= bend.spent }
  proved require every j in 0..breaks.size {
    every i in 0..j { breaks[i].spent <= breaks[j].spent }
  }

  claim every length in result { is_fit(length, scaffold, breaks, end) }
  claim every length: Length {
    if is_fit(length, scaffold, breaks, end) { result.has(length) }
  }

  claim every k in 1..result.size { result[k - 1].to <= result[k].from }

  var lengths = List<Length>()
  for k in 0..=breaks.size {
    invariant every length: Length {
      if is_fit(length, scaffold, breaks, end) {
        lengths.has(length)
          or (k <= breaks.size and length_before(k, scaffold, breaks, end).from <= length.from)
      }
    }

    next = length_before(k, scaffold, breaks, end)
    if next.to - next.from >= shortest_length { lengths.push(next) }
  }

  lengths
}

// The length that ends at break number `k`, or at the end if there's no such break before that.
fn length_before(k: Size, scaffold: Silk, breaks: [Bend], end: Silk) -> Length {
  Length {
    from: if k == 0 { scaffold } else { breaks[k - 1].spent },
    to: if k == breaks.size { end } else { min(breaks[k].spent, end) },
  }
}

// What's happening to the silk that comes off next.
pub type Flow = scaffold | to_waste | to_reel | ended

// How things stand at one moment. `lengths` counts those that have been begun on the reel.
pub data Tally { reeled: Silk, waste: Silk, left: Silk, longest: Silk, lengths: Size, flow: Flow }

// The moment when this much of the thread has come off.
pub fn Reeling.tally(self, off: Silk) -> Tally {
  proved require off <= @end
  claim result.reeled + result.waste + result.left == @spent and result.left == @spent - off
  claim result.reeled == @lengths.sum(length => on_reel(length, off))
  claim every length in @lengths { on_reel(length, off) <= result.longest }
  claim result.longest == 0 or @lengths.any(length => on_reel(length, off) == result.longest)
  claim result.lengths == @lengths.count(length => on_reel(length, off) > 0)
  claim (result.flow == :to_reel) == @lengths.any(length => length.from <= off < length.to)
  claim (result.flow == :ended) == (off == @end)
  claim never panics

  var reeled = 0, longest = 0, begun = 0
  for k, length in @lengths {
    // No silk is counted twice, so the waste is never negative.
    invariant 0 <= reeled <= if k == 0 { 0 } else { min(off, @lengths[k - 1].to) }

    wound = max(min(off, length.to) - length.from, 0)
    reeled += wound
    longest = max(longest, wound)
    if wound > 0 { begun += 1 }
  }

  Tally {
    reeled,
    waste: off - reeled,
    left: @spent - off,
    longest,
    lengths: begun,
    flow: @flow_at(off),
  }
}

// A length counts from its first millimeter.
spec fn on_reel(length: Length, off: Silk) -> Int {
  if off <= length.from {
    0
  } else if off < length.to {
    off - length.from
  } else {
    length.to - length.from
  }
}

fn Reeling.flow_at(self, off: Silk) -> Flow {
  if off == @end { return :ended }
  if off < @scaffold { return :scaffold }
  if @is_reeled_at(off) { :to_reel } else { :to_waste }
}

// Whether the silk that's just after this place goes to the reel.
pub fn Reeling.is_reeled_at(self, place: Int) -> Bool {
  @lengths.any(length => length.from <= place < length.to)
}

// No reeled length has any of the scaffold in it, or a pressed bend of the thread between its ends.
pub proof fn reeled_silk_is_sound(
  reeling: Reeling,
  thread: Thread,
  scaffold_end: Size,
  length: Length,
  k: Size,
) {
  require reeling.is_of(thread, scaffold_end)
    and reeling.lengths.has(length)
    and k < thread.bends.size
  claim length.to - length.from >= 10_000_000 and length.to <= thread.end().spent
  claim if length.from < thread.bends[k].spent < length.to {
    k > scaffold_end and not is_pressed(thread.bends[k].at, thread.berth)
  }

  if k <= scaffold_end {
    spent_in_order(thread, k, scaffold_end)
  } else if is_pressed(thread.bends[k].at, thread.berth) {
    prove reeling.pressed.has(thread.bends[k])
  }
}
