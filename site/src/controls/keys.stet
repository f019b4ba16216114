// Keyboard shortcuts, and the dialog that explains the page and lists them.
import browser
import icons { Icon }
import widgets/dialog
import widgets/shortcuts { Command }
import ../looks { Showing }
import ../player
import ../studio { Tool }
import ../viewer
import ./mark
import ./table_top

// The comma and period keys step this many micrometers along the thread.
const step = 2000

const zoom_step: F32 = 1.25

type Action =
  | play
  | start_over
  | back
  | forward
  | slow
  | reel
  | tool(Tool)
  | show(Showing)
  | close_up
  | undo
  | redo
  | help
  | move_mark(across: F32, down: F32)
  | press_mark
  | bend
  | drop
  | zoom(F32)

const commands: List<Command<Action>> = [
  Command { id: :play, label: "Play or pause", keys: "k" },
  Command { id: :start_over, label: "From the beginning", keys: "0" },
  Command { id: :back, label: "Step back along the thread", keys: "," },
  Command { id: :forward, label: "Step on along the thread", keys: "." },
  Command { id: :slow, label: "Keep to a real worm's pace", keys: "s" },
  Command { id: :reel, label: "Reel the cocoon, or put it back", keys: "r" },
  Command { id: :tool(:twig), label: "Draw twigs", keys: "t" },
  Command { id: :tool(:corner), label: "Draw boxes", keys: "b" },
  Command { id: :tool(:erase), label: "Erase a support", keys: "e" },
  Command { id: :tool(:worm), label: "Put the silkworm down", keys: "w" },
  Command { id: :tool(:move), label: "Move the table", keys: "m" },
  Command { id: :show(:silk), label: "See the silk", keys: "1" },
  Command { id: :show(:inside), label: "See inside", keys: "2" },
  Command { id: :show(:wall), label: "See the wall's thickness", keys: "3" },
  Command { id: :close_up, label: "Close up", keys: "c" },
  Command { id: :undo, label: "Undo", keys: "mod+z" },
  Command { id: :redo, label: "Redo", keys: "mod+shift+z" },
  Command { id: :help, label: "Help", keys: "?" },
]

const table_commands: List<Command<Action>> = [
  Command { id: :move_mark(-1, 0), label: "Mark 1 mm left", keys: "left" },
  Command { id: :move_mark(1, 0), label: "Mark 1 mm right", keys: "right" },
  Command { id: :move_mark(0, -1), label: "Mark 1 mm up", keys: "up" },
  Command { id: :move_mark(0, 1), label: "Mark 1 mm down", keys: "down" },
  Command { id: :move_mark(-10, 0), label: "Mark 10 mm left", keys: "shift+left" },
  Command { id: :move_mark(10, 0), label: "Mark 10 mm right", keys: "shift+right" },
  Command { id: :move_mark(0, -10), label: "Mark 10 mm up", keys: "shift+up" },
  Command { id: :move_mark(0, 10), label: "Mark 10 mm down", keys: "shift+down" },
  Command {
    id: :press_mark,
    label: "Begin, finish or erase a support, or put the worm down",
    keys: "enter",
  },
  Command { id: :bend, label: "Bend the twig at the mark", keys: "space" },
  Command { id: :drop, label: "Drop an unfinished support", keys: "escape" },
  Command { id: :zoom(zoom_step), label: "Zoom in", keys: "plus" },
  Command { id: :zoom(1 / zoom_step), label: "Zoom out", keys: "-" },
]

// On most keyboards, + and = are one key, with Shift and without.
const other_plus_keys: List<Command<Action>> = [
  Command { id: :zoom(zoom_step), label: "Zoom in", keys: "shift+plus" },
  Command { id: :zoom(zoom_step), label: "Zoom in", keys: "=" },
]

var listener = shortcuts.Listener()
var shows_help = false

// A button keeps its Enter and Space, and a pointer that's down has the table to itself.
fn applies(chosen: Action) -> Bool {
  match chosen {
    :move_mark(_, _) => not table_top.is_held
    :press_mark => table_top.has_focus and not table_top.is_held
    :bend => mark.is_shown
    :drop => studio.is_drawing
    else => true
  }
}

pub fn press(event: KeyEvent) {
  offered = (commands + table_commands + other_plus_keys).filter(command => applies(command.id))
  chosen = @listener.press(event, offered) else return
  match chosen {
    :play => player.play_or_pause()
    :start_over => player.start_over()
    :back => player.step_by(-step)
    :forward => player.step_by(step)
    :slow => player.toggle_slow()
    :reel => if not event.repeat { viewer.toggle_reeling() }
    :tool(tool) => {
      studio.choose(tool)
      Window.focus(mark.table_id)
    }
    :show(showing) => looks.show(showing)
    :close_up => viewer.toggle_close_up()
    :undo => studio.take_back()
    :redo => studio.bring_back()
    :help => @shows_help = true
    :move_mark(across, down) => mark.step(across, down)
    :press_mark => if not event.repeat { mark.press() }
    :bend => mark.bend()
    :drop => studio.cancel()
    :zoom(magnify) => mark.zoom(magnify)
  }
}

pub view HelpButton() {
  <button class="icon ghost" aria-label="Help" data-tip="Help" on.click={@shows_help = true}>
    <Icon name={icons.info}/>
  </button>
}

pub view Help() {
  if @shows_help {
    <dialog.Dialog aria-label="Help" class="help" on.close={@shows_help = false}>
      // The focus starts here, or a long dialog would open at its end.
      <h2 tabindex="-1" autofocus>"One thread, 600 meters long"</h2>
      <p>
        "A silkworm ties a loose scaffold to whatever is within 42 mm of it. "
        "Then it swings its head in figure eights, and keeps turning toward the thinnest part of "
        "the wall that it can reach."
      </p>
      <p>
        "It closes an oval if there are supports around it and about 2 cm of room between them. "
        "Otherwise it lays a flat sheet. "
        "The work begins again whenever you draw a support or put the worm down."
      </p>
      <h3>"Erasing"</h3>
      <p>
        "Erase highlights the nearest twig or box's corner within 3 mm, and a click takes all of it "
        "away. If any silk laid so far is fastened to it, the worm begins again. "
        "Otherwise the worm, or the reeling, carries on from the same length of thread."
      </p>
      <h3>"Reeling"</h3>
      <p>
        "Reel finishes an oval, and takes its thread off in the order that it was laid. "
        "The scaffold is waste. After that, the thread breaks wherever it was pressed to within "
        "0.25 mm of a support, and Wall marks those places. "
        "A length of at least 10 m goes to the reel, and a shorter one to waste. "
        "Reeling ends at 570 m, since the rest is too thin. Reel again puts the cocoon back."
      </p>
      <shortcuts.Sheet commands={commands}/>
      <h3>"Without a pointer"</h3>
      <p>
        "The arrows move a mark on the table, and Enter uses the chosen tool there. "
        "With the Move tool, they move the table. "
        "Tab goes to the tip on Evenness, and to the buttons."
      </p>
      <shortcuts.Sheet commands={table_commands}/>
      <footer><button on.click={@shows_help = false}>"Close"</button></footer>
    </dialog.Dialog>
  }
}
