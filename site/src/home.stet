// The home view, which the page opens on and Whole scene goes back to. It has the worm's work clear
// of the controls.
import ./bench { bench_at }
import ./framing { Controls }
import ./lens { Lens }
import ./player
import ./rehearsal
import ./studio

// The usual view will do, or another has to be fitted, or that's not known till the work is spun.
type Choice = usual | fitted(Lens) | undecided

// Where the controls were at the last frame.
var latest_controls: Controls? = none

// All the room that they've covered since home was last asked for, so that it doesn't sway as their
// words change. It's none until the next frame has measured them.
var covered_so_far: Controls? = none

live to_avoid = @covered_so_far else @latest_controls

// A cocoon that's being reeled has the reel and the heap beside it, so it always needs fitting.
live choice: Choice = if @to_avoid is some(controls) and rehearsal.foreseen is some(work) {
  if player.is_reeling {
    :fitted(controls.lens_on(bench_at(work.center)))
  } else {
    match (rehearsal.spun else work).fit_in(@usual, controls) {
      :clear => :usual
      :partly_hidden => :fitted(controls.lens_on(work.bounds()))
      :too_close_to_call => :undecided
    }
  }
} else {
  :usual
}

pub live usual = Lens.on(studio.scene.subject())
pub live lens = if @choice is :fitted(fitted) { fitted } else { @usual }
pub live is_undecided = @choice == :undecided
pub live is_measured = @covered_so_far is not none
pub live window = @latest_controls?.window

pub fn note(take controls: Controls) {
  @covered_so_far = controls.joined(@covered_so_far else controls)
  @latest_controls = controls
}

// Forgets the room that the controls used to cover.
pub fn measure_afresh() { @covered_so_far = none }
