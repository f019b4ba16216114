// The controls for setting out a scene.
import icons { Icon }
import widgets/menus
import ../looks
import ../player
import ../scene { Example }
import ../studio { Tool }
import ../worm/survey { Prospect }
import ./keys { HelpButton }
import ./mark
import ./pointing

pub view Toolbar() {
  <div class="panel toolbar" role="toolbar" aria-label="Scene">
    for tool in Tool.all {
      <button class="ghost" aria-pressed={studio.tool == tool} on.click={studio.choose(tool)}>
        match tool {
          :twig => <Icon name={icons.git_branch}/>
          :corner => <Icon name={icons.package_open}/>
          :erase => <Icon name={icons.eraser}/>
          :worm => <Icon name={icons.worm}/>
          :move => <Icon name={icons.hand}/>
        }
        <span class="word">{tool.label}</span>
      </button>
    }
    <hr/>
    <menus.Menu class="ghost scenes" popup_class="scene-list">
      view label() { "Scenes" }
      for example in Example.all {
        <menus.MenuItem on.click={studio.load(example)}>{example.title}</menus.MenuItem>
      }
      <menus.MenuItem on.click={studio.clear()}>"Empty table"</menus.MenuItem>
    </menus.Menu>
    <button
      class="icon ghost"
      aria-label="Undo"
      data-tip="Undo"
      disabled={not studio.can_undo}
      on.click={studio.take_back()}
    >
      <Icon name={icons.undo_2}/>
    </button>
    <button
      class="icon ghost"
      aria-label="Redo"
      data-tip="Redo"
      disabled={not studio.can_redo}
      on.click={studio.bring_back()}
    >
      <Icon name={icons.redo_2}/>
    </button>
    <HelpButton/>
  </div>
}

pub view Hint() {
  live tool_hint = Text(
    if mark.is_shown { hint_for_keys(studio.tool, studio.is_drawing) } else { studio.tool.hint }
  )

  if studio.is_unkept {
    <p class="hint" role="alert">"This browser won't keep the scene, so a reload would lose it."</p>
  }
  if player.why_not_reel is some(reason) { <p class="hint" id="why-not-reel">{reason}</p> }
  <p class="hint" aria-live="polite">
    if pointing.prospect is some(prospect) {
      {forecast(prospect)}
    } else if looks.showing == :wall {
      "Blue is thin and red is thick. "
      if player.tally is none {
        "The dots are within its reach, and the ring is the thinnest of those."
      } else {
        "White marks where the shell was pressed."
      }

      // Wall is where one finds the support to erase.
      if studio.tool == :erase { <span class="aside">" {@tool_hint}"</span> }
    } else {
      {@tool_hint}
    }
  </p>
  if mark.is_shown {
    <p class="hint" aria-live="polite">
      "The mark is at {mark.place.x.to_int_clamped()}, {mark.place.y.to_int_clamped()} mm."
    </p>
  }
}

table hint_for_keys(tool: Tool, is_drawing: Bool) -> Str {
  :twig   | true  => "Enter finishes it, Space bends it, and Escape drops it."
  _       | true  => "Enter finishes it, and Escape drops it."
  :twig   | false => "The arrows move the mark, and Enter begins a twig there."
  :corner | false => "The arrows move the mark, and Enter begins a box's corner there."
  :erase  | false => "The arrows move the mark, and Enter erases the highlighted support."
  :worm   | false => "The arrows move the mark, and Enter puts the silkworm there."
  :move   | false => "The arrows move the table, and + and - zoom."
}

fn forecast(prospect: Prospect) -> Str {
  match prospect.site {
    some(:oval(_)) => "Here it would spin an oval."
    some(:sheet(_)) => "Here it could only spin a flat sheet."
    none => "Here it couldn't begin."
  }
}
