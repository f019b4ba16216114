// Keyboard shortcuts, and the dialog that explains the page and lists them.
import icons { Icon }
import widgets/dialog
import widgets/shortcuts { Command }
import ../player
import ../studio { Tool }
import ../viewer { Showing }

// The comma and period keys step this many micrometers along the thread.
const step = 2000

type Action =
  | play
  | start_over
  | back
  | forward
  | slow
  | tool(Tool)
  | show(Showing)
  | close_up
  | undo
  | redo
  | help

const commands: List<Command<Action>> = [
  Command { id: :play, label: "Play or pause", keys: "k" },
  Command { id: :start_over, label: "From the beginning", keys: "0" },
  Command { id: :back, label: "Step back along the thread", keys: "," },
  Command { id: :forward, label: "Step on along the thread", keys: "." },
  Command { id: :slow, label: "Keep to a real worm's pace", keys: "s" },
  Command { id: :tool(:twig), label: "Draw twigs", keys: "t" },
  Command { id: :tool(:corner), label: "Draw boxes", keys: "b" },
  Command { id: :tool(:worm), label: "Put the silkworm down", keys: "w" },
  Command { id: :tool(:move), label: "Move the table", keys: "m" },
  Command { id: :show(:silk), label: "See the silk", keys: "1" },
  Command { id: :show(:inside), label: "See inside", keys: "2" },
  Command { id: :show(:wall), label: "See the wall's thickness", keys: "3" },
  Command { id: :close_up, label: "Close up", keys: "c" },
  Command { id: :undo, label: "Undo", keys: "mod+z" },
  Command { id: :redo, label: "Redo", keys: "mod+shift+z" },
  Command { id: :help, label: "Help", keys: "?" },
]

var listener = shortcuts.Listener()
var shows_help = false

pub fn press(event: KeyEvent) {
  chosen = @listener.press(event, commands) else return
  match chosen {
    :play => player.play_or_pause()
    :start_over => player.start_over()
    :back => player.step_by(-step)
    :forward => player.step_by(step)
    :slow => player.toggle_slow()
    :tool(tool) => studio.choose(tool)
    :show(showing) => viewer.show(showing)
    :close_up => viewer.toggle_close_up()
    :undo => studio.take_back()
    :redo => studio.bring_back()
    :help => @shows_help = true
  }
}

pub view HelpButton() {
  <button class="icon ghost" aria-label="Help" data-tip="Help" on.click={@shows_help = true}>
    <Icon name={icons.info}/>
  </button>
}

pub view Help() {
  if @shows_help {
    <dialog.Dialog aria-label="Help" class="help" on.close={@shows_help = false}>
      <h2>"One thread, 600 meters long"</h2>
      <p>
        "A silkworm ties a loose scaffold to whatever is within 42 mm of it. "
        "Then it swings its head in figure eights, and keeps turning toward the thinnest part of "
        "the wall that it can reach."
      </p>
      <p>
        "It closes an oval if there are supports around it and about 2 cm of room between them. "
        "Otherwise it lays a flat sheet. It begins again whenever you change the scene."
      </p>
      <shortcuts.Sheet commands={commands}/>
      <footer><button on.click={@shows_help = false}>"Close"</button></footer>
    </dialog.Dialog>
  }
}
