// What the page says about the moment that's shown.
import ./rules/reeling { Tally }
import ./rules/thread { Silk }
import ./world { World }
import ./worm/spinning { bends_per_eight }

pub table Stage  | sentence: Str {
  no_worm        | "Set out a few twigs or the corner of a box, and put a silkworm there."
  stranded       | "It has nothing within reach to tie to, or no room to work."
  rigging        | "Tying a scaffold to what it can reach."
  closing_oval   | "Swinging in figure eights, toward the thinnest part of the wall."
  laying_sheet   | "These supports won't hold an oval, so it's laying a flat sheet."
  stuck          | "It can't get any farther here."
  finished_oval  | "The cocoon is finished, and it's all one thread."
  finished_sheet | "The sheet is finished, and it's all one thread."
}

// `evenness` is the thinnest patch's thickness, as a percentage of the average.
pub data Report { stage: Stage = :no_worm, spent: Silk = 0, eights: Int = 0, evenness: Int = 0 }

pub fn Report.of(world: World) -> Report {
  // The figure is the length of the thread that's shown.
  claim world.tip_position().is_along(world.worm.thread.bends, result.spent)

  // It's called finished only when all the silk is spent and shown, but for the last 25 mm.
  claim if result.stage is :finished_oval | :finished_sheet { result.spent > 599_975_000 }
  claim if result.stage is :closing_oval | :finished_oval {
    world.worm.thread.berth.room is :chamber(_)
  }

  claim if result.stage is :laying_sheet | :finished_sheet {
    world.worm.thread.berth.room == :in_front
  }

  claim (result.stage == :stuck) == (world.is_finished() and world.worm.has_given_up())

  stage = stage_of(world)
  if not world.is_spinning() { return Report { stage, spent: world.shown } }
  Report {
    stage,
    spent: world.shown,
    eights: (world.worm.thread.bend_at(world.shown) - world.worm.scaffold_end) / bends_per_eight,
    evenness: world.last_turn().map(turn => evenness(turn.thicknesses)) else 0,
  }
}

fn stage_of(world: World) -> Stage {
  if world.is_finished() and world.worm.has_given_up() { return :stuck }
  if not world.is_spinning() { return :rigging }
  match (world.is_finished(), world.worm.site is :oval(_)) {
    (false, true) => :closing_oval
    (false, false) => :laying_sheet
    (true, true) => :finished_oval
    (true, false) => :finished_sheet
  }
}

fn evenness(thicknesses: [Int]) -> Int {
  (thicknesses.min() else 0) * thicknesses.size * 100 / max(thicknesses.sum(), 1)
}

// The status line while reeling. There's no tally until the cocoon is finished. `last` is what
// the last cocoon gave.
pub fn reeling_sentence(tally: Tally?, last: Silk? = none) -> Text {
  some(now) = tally else return "Finishing the cocoon first."
  match now.flow {
    :scaffold => "The scaffold is going to waste."
    :to_waste => "A short length is going to waste."
    :to_reel => "Silk is going to the reel."
    :ended => {
      outcome = "Reeled {meters(now.reeled)} in {now.lengths.with_noun("length", "lengths")}."
      if last is some(other) { "{outcome} {comparison(now.reeled, other)}" } else { outcome }
    }
  }
}

fn comparison(reeled: Silk, last: Silk) -> Text {
  difference = meters((reeled - last).abs())
  if difference == meters(0) { return "That's the same as the last cocoon." }
  "That's {difference} {if reeled > last { "more" } else { "less" }} than the last cocoon."
}

pub fn meters(silk: Silk) -> Text {
  "{(F64(silk) / 1e6).to_fixed(if silk < 10_000_000 { 2 } else { 1 })} m"
}
