// The controls for playing and scrubbing, and the figures that go with them.
import icons { Icon }
import ../player
import ../playhead { notch_of, notches, silk_at_notch }
import ../report { meters }
import ../viewer

pub view Transport() {
  live is_moving = player.is_playing and not player.is_finished
  live label = if player.is_finished { "Play again" } else if @is_moving { "Pause" } else { "Play" }

  <div class="transport">
    <button
      class="icon primary"
      aria-label={@label}
      data-tip={@label}
      on.click={player.play_or_pause()}
    >
      <Icon name={if @is_moving { icons.pause } else { icons.play }}/>
    </button>
    <button
      class="icon ghost"
      aria-label="From the beginning"
      data-tip="From the beginning"
      on.click={player.start_over()}
    >
      <Icon name={icons.skip_back}/>
    </button>
    <input
      type="range"
      aria-label="Follow the thread"
      aria-valuetext={meters(player.playhead.along)}
      min="0"
      max={notches}
      value={notch_of(player.playhead.along, end: player.end)}
      on.input={player.scrub_to(silk_at_notch(value))}
      on.keydown={if event.key.starts_with("Arrow") { event.stop_propagation() }}
    />
    <button
      class="ghost"
      aria-pressed={player.is_slow}
      data-tip="Keep to a real worm's pace"
      on.click={player.toggle_slow()}
    >
      <Icon name={icons.snail}/><span class="word">"Slow"</span>
    </button>
    <button
      class="ghost reel"
      aria-pressed={player.is_reeling}
      aria-describedby="why-not-reel"
      data-tip={
        player.why_not_reel
          else if player.is_reeling {
            "Put the cocoon back"
          } else {
            "Reel the silk off the cocoon"
          }
      }
      disabled={player.why_not_reel is not none}
      on.click={viewer.toggle_reeling()}
    >
      <Icon name={icons.spool}/>"Reel"
    </button>
  </div>
}

pub view Figures() {
  <dl class="figures" class.tally={player.tally is not none}>
    if player.tally is some(tally) {
      <div><dt>"Reeled"</dt><dd>{meters(tally.reeled)}</dd></div>
      <div><dt>"Waste"</dt><dd>{meters(tally.waste)}</dd></div>
      <div><dt>"Left"</dt><dd>{meters(tally.left)}</dd></div>
      <div tabindex="0" data-tip="The longest unbroken length on the reel">
        <dt>"Longest"</dt><dd>{meters(tally.longest)}</dd>
      </div>
    } else {
      <div><dt>"Thread"</dt><dd>{meters(player.report.spent)}</dd></div>
      <div><dt>"Figure eights"</dt><dd>{player.report.eights.with_commas()}</dd></div>
      <div tabindex="0" data-tip="The thinnest patch of the wall, compared with the average">
        <dt>"Evenness"</dt><dd>"{player.report.evenness}%"</dd>
      </div>
    }
  </dl>
}
