// Where the worm is heading on its wall, and each turn that it has made. No other module can write
// a Course's fields, and it learns of silk only by reading the thread.
import ./point { Point, distance, is_within }
import ./thread { Bend, Silk, Thread }
import ./wall { Patch, Stretch, Wall, length_near }

// The worm keeps to the patch that it has chosen until it has laid more than 15 mm of silk there.
const least_visit = 15_000

// The moment when the worm chose a patch: the bend that its head was at, and the wall as it felt
// then.
pub data Turn { bend: Size, spent: Silk, head: Point, patch: Size, thicknesses: List<Int> }

// The wall counts the thread as far as bend number `felt`. `goal` is none if the worm found no
// patch to reach when it last looked.
pub type Course {
  pub readonly wall: Wall,
  pub readonly turns: List<Turn> = [],
  pub readonly goal: Point? = none,
  pub readonly felt: Size = 0,
}
  // Each turn was to the thinnest patch that the head could swing to.
  claim every turn in @turns { turn.is_to_thinnest(@wall.patches) }
  // The worm got to that patch, and worked on it, before it turned again.
  claim every k in 1..@turns.size {
    @turns[k].thicknesses[@turns[k - 1].patch]
      > @turns[k - 1].thicknesses[@turns[k - 1].patch] + 15_000
  }
  // It's heading for the patch that it last turned to.
  claim if @goal is some(goal) {
    @turns.size > 0 and goal == @wall.patches[@turns[@turns.size - 1].patch].at
  }

spec fn Turn.is_to_thinnest(self, patches: [Patch]) -> Bool {
  @thicknesses.size == patches.size
    and @patch < patches.size
    and is_within(@head, patches[@patch].at, 12_000)
    and every k, other in patches {
      if is_within(@head, other.at, 12_000) { @thicknesses[@patch] <= @thicknesses[k] }
    }
}

// Whether all that the worm has felt, now and at each turn, is what this thread had really laid.
pub spec fn Course.is_true_to(self, bends: [Bend]) -> Bool {
  @felt < bends.size
    and (every patch in @wall.patches { patch.thickness == silk_on(patch.at, bends, @felt) })
    and every turn in @turns { turn.bend <= @felt and turn.is_true_to(@wall.patches, bends) }
}

spec fn Turn.is_true_to(self, patches: [Patch], bends: [Bend]) -> Bool {
  @head == bends[@bend].at
    and @spent == bends[@bend].spent
    and every k, patch in patches { @thicknesses[k] == silk_on(patch.at, bends, @bend) }
}

// The length of all the stretches that end within 2.5 mm of a place, as far as bend number `last`.
pub spec fn silk_on(place: Point, bends: [Bend], last: Int) -> Int {
  if last <= 0 or last >= bends.size { return 0 }
  (from, to) = (bends[last - 1].at, bends[last].at)
  silk_on(place, bends, last - 1) + if is_within(place, to, 2500) { distance(from, to) } else { 0 }
}

pub fn Course.new(places: [Point]) -> Course { Course { wall: Wall.new(places) } }

// Tells the wall of all the silk that has been laid since it was last told.
pub fn Course.feel(edit self, thread: Thread) {
  proved require @is_true_to(thread.bends)
  claim @is_true_to(thread.bends) and @felt == thread.bends.size - 1
  claim @turns == old @turns and @goal == old @goal

  var stretches = List<Stretch>()
  for k in @felt + 1..thread.bends.size {
    invariant every patch in @wall.patches {
      patch.thickness + length_near(patch.at, stretches) == silk_on(patch.at, thread.bends, k - 1)
    }

    bend = thread.bends[k]
    stretches.push(Stretch { end: bend.at, length: bend.spent - thread.bends[k - 1].spent })
  }

  @wall.thicken(stretches)
  @felt = thread.bends.size - 1
}

// Whether the worm has done enough on the patch that it last chose.
pub fn Course.may_turn(self) -> Bool {
  turn = @turns.last() else return true
  @wall.patches[turn.patch].thickness - turn.thicknesses[turn.patch] > least_visit
}

// Chooses a patch from where the thread now ends.
pub fn Course.turn(edit self, thread: Thread) {
  proved require @is_true_to(thread.bends) and @felt == thread.bends.size - 1 and @may_turn()
  claim @is_true_to(thread.bends)
  claim (@goal is none)
    == every patch in @wall.patches { not is_within(thread.end().at, patch.at, 12_000) }

  claim if @goal is not none { @turns[@turns.size - 1].bend == thread.bends.size - 1 }

  end = thread.end()
  @goal = none
  patch = @wall.thinnest_within_swing(end.at) else return
  thicknesses = @wall.patches.map(each => each.thickness)
  @turns.push(Turn { bend: @felt, spent: end.spent, head: end.at, patch, thicknesses })
  @goal = @wall.patches[patch].at
}

// Laying more silk doesn't change what the worm had felt.
pub proof fn stays_true(course: Course, bends: [Bend], longer: [Bend]) {
  require course.is_true_to(bends)
  require bends.size <= longer.size and every k, bend in bends { longer[k] == bend }
  claim course.is_true_to(longer)
}
