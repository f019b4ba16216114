// The state of playing and scrubbing.
import ./playhead { Playhead }
import ./report { Report, reeling_sentence }
import ./results { Results }
import ./rules/reeling { Tally, reelable }
import ./rules/thread { Silk, supply }
import ./scene { Scene }
import ./world { World }

const no_cocoon = "There's no cocoon to reel."

// The page opens with the scaffold up and the worm at work on the near wall, in plain view.
pub var playhead = Playhead.at(17_800_000)
pub var is_playing = true
pub var is_slow = false

// This is what the last frame showed, which lags behind the playhead while the worm catches up.
pub var report = Report {}

// While reeling, the playhead is how much has come off. There's no tally until the cocoon is
// finished.
pub var is_reeling = false
pub var tally: Tally? = none
pub var why_not_reel: Text? = no_cocoon

var results = Results.new()
var last_result: Silk? = none

pub live end = if @is_reeling { reelable } else { supply }

// How much of the thread the worm has laid, at the moment that was asked for.
pub live laid = if @is_reeling { supply } else { @playhead.along }

pub live status = if @is_reeling {
  reeling_sentence(@tally, last: @last_result)
} else {
  Text(@report.stage.sentence)
}

pub live is_finished = if @is_reeling {
  @tally?.flow == :ended
} else {
  @report.stage is :finished_oval | :finished_sheet | :stuck
}

pub fn set_reeling(reels: Bool) {
  @is_reeling = reels
  @tally = none
}

// Returns false if there's no cocoon that can be reeled.
pub fn toggle_reeling() -> Bool {
  if @why_not_reel is not none { return false }
  set_reeling(not @is_reeling)
  if @is_reeling { start_over() } else { scrub_to(supply) }
  true
}

pub fn play_from(along: Silk) {
  @playhead = Playhead.at(along)
  @is_playing = true
}

pub fn start_over() { play_from(0) }

pub fn rewind() { @playhead = Playhead.at(0) }

pub fn play_or_pause() {
  if @is_finished { return start_over() }
  @playhead = Playhead.at(@playhead.along)
  @is_playing = not @is_playing
}

pub fn toggle_slow() { @is_slow = not @is_slow }

// Scrubbing holds the thread where it's let go.
pub fn scrub_to(along: Silk) {
  @playhead = Playhead.at(min(along, @end))
  @is_playing = false
}

pub fn step_by(silk: Int) { scrub_to((@playhead.along + silk).clamp(0, supply)) }

// Takes note of a new scene's world. Reel may have been pressed for it while the GPU was away.
pub fn take_up(world: World?) {
  @why_not_reel = match world?.worm.site {
    some(:oval(_)) => none
    some(:sheet(_)) => "A sheet can't be reeled."
    none => no_cocoon
  }

  if @why_not_reel is not none { set_reeling(false) }
}

// Takes note of a world that has just taken the place of the one on show.
pub fn carry_on(world: World?) {
  was_reeling = @is_reeling
  take_up(world)

  // If it's now a sheet, that's put back as a cocoon would be.
  if was_reeling and not @is_reeling { scrub_to(supply) }
  if not @is_reeling and world is some(shown) and shown.is_finished() {
    @playhead = Playhead.at(shown.shown)
  }
}

// There's nothing to play until a worm is put where it can begin.
pub fn stand_by(has_worm: Bool) {
  @report = Report { stage: if has_worm { :stranded } else { :no_worm } }
}

// Moves a scene's world on by one frame. There's no scene if it's only on show until another's has
// caught up, and then it has no result of its own.
pub fn advance(edit world: World, scene: Scene?, seconds: F64) {
  if @is_reeling { reel_on(edit world, scene, seconds) } else { spin_on(edit world, seconds) }
  @report = Report.of(world)
}

fn spin_on(edit world: World, seconds: F64) {
  if @is_playing {
    @playhead.advance(seconds, if world.is_spinning() { :spinning } else { :rigging }, not @is_slow)
  }

  world.show(@playhead.along, ease: @playhead.head_ease(seconds))
  world.rest(F32(seconds))

  // A thread ends a little short of the whole supply, and a step back has to start from its end.
  if world.is_finished() { @playhead = Playhead.at(world.shown) }
}

// The playhead waits while the cocoon is being finished.
fn reel_on(edit world: World, scene: Scene?, seconds: F64) {
  if @is_playing and world.reeling is not none {
    @playhead.advance(seconds, :reeling, not @is_slow)
  }

  world.reel(@playhead.along)
  @tally = world.tally()
  if @tally is some(now) and now.flow == :ended {
    @playhead = Playhead.at(world.off)
    if scene is some(reeled) { @last_result = @results.note(reeled, now.reeled) }
  } else {
    @last_result = none
  }
}
