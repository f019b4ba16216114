// The state of playing and scrubbing.
import ./playhead { Playhead }
import ./report { Report }
import ./rules/thread { Silk, supply }
import ./world { World }

// The page opens with the scaffold up and the worm at work on the near wall, in plain view.
pub var playhead = Playhead.at(17_800_000)
pub var is_playing = true
pub var is_slow = false

// This is what the last frame showed, which lags behind the playhead while the worm catches up.
pub var report = Report {}

pub live is_finished = @report.stage is :finished_oval | :finished_sheet | :stuck

pub fn play_from(spent: Silk) {
  @playhead = Playhead.at(spent)
  @is_playing = true
}

pub fn start_over() { play_from(0) }

pub fn play_or_pause() {
  if @is_finished { return start_over() }
  @playhead = Playhead.at(@playhead.spent)
  @is_playing = not @is_playing
}

pub fn toggle_slow() { @is_slow = not @is_slow }

// Scrubbing holds the thread where it's let go.
pub fn scrub_to(spent: Silk) {
  @playhead = Playhead.at(spent)
  @is_playing = false
}

pub fn step_by(silk: Int) { scrub_to((@playhead.spent + silk).clamp(0, supply)) }

// There's nothing to play until a worm is put where it can begin.
pub fn stand_by(has_worm: Bool) {
  @report = Report { stage: if has_worm { :stranded } else { :no_worm } }
}

// Moves the world on by one frame.
pub fn advance(edit world: World, seconds: F64) {
  if @is_playing {
    @playhead.advance(seconds, world.is_spinning(), not @is_slow)
  }

  world.show(@playhead.spent, ease: @playhead.head_ease(seconds))
  world.rest(F32(seconds))
  @report = Report.of(world)

  // A thread ends a little short of the whole supply, and a step back has to start from its end.
  if world.is_finished() { @playhead = Playhead.at(world.shown) }
}
