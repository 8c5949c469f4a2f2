// The keyboard: shortcuts for the whole page, and a cursor that stands in for the pointer.
import widgets/shortcuts { Command }
import /site/src/model/vector { Vector }
import ./camera
import ./document
import ./editor { Tool }
import ./playback
import ./pointer

pub type Shortcut = plan | play | use(Tool) | remove | cancel | step_back | step_forward | help

pub live commands: List<Command<Shortcut>> = [
  Command { id: Shortcut.plan, label: "Plan a move", keys: "m" },
  Command { id: Shortcut.play, label: "Play or pause the route", keys: "p" },
  Command { id: Shortcut.use(:select), label: "Select", keys: "s" },
  Command { id: Shortcut.use(:track), label: "Lay track", keys: "t" },
  Command { id: Shortcut.use(:wagon), label: "Park a wagon", keys: "w" },
  Command { id: Shortcut.use(:locomotive), label: "Park a locomotive", keys: "l" },
  Command { id: Shortcut.remove, label: "Remove a track or vehicles", keys: "delete" },
  Command { id: Shortcut.cancel, label: "Cancel a drag or a track", keys: "escape" },
  Command { id: Shortcut.step_back, label: "Undo", keys: "mod+z" },
  Command { id: Shortcut.step_forward, label: "Redo", keys: "mod+shift+z" },
  Command { id: Shortcut.help, label: "Help", keys: "?" },
]

var listener = shortcuts.Listener()
pub var shows_help = false

pub fn press(event: KeyEvent) {
  if @listener.press(event, @commands) is some(shortcut) { perform(shortcut) }
}

pub fn perform(shortcut: Shortcut) {
  // Any of these may change what a half-done gesture was about.
  pointer.abandon()
  match shortcut {
    :plan => editor.set_mode(:planning)
    :play => if editor.mode == :planning { playback.toggle() }
    :use(tool) => editor.pick_up(tool)
    :remove => editor.remove_selected()
    :cancel => {}
    :step_back => document.step_back()
    :step_forward => document.step_forward()
    :help => @shows_help = true
  }
}

pub fn close_help() { @shows_help = false }

pub fn press_on_schematic(event: KeyEvent) {
  if event.ctrl or event.meta or event.alt { return }
  match event.key {
    "ArrowLeft" => step_cursor(-1.0, 0.0)
    "ArrowRight" => step_cursor(1.0, 0.0)
    "ArrowUp" => step_cursor(0.0, -1.0)
    "ArrowDown" => step_cursor(0.0, 1.0)
    "Enter" => editor.tap(editor.cursor else return)
    "+" | "=" => camera.zoom(1.5)
    "-" => camera.zoom(1.0 / 1.5)
    "0" => camera.show_all()
    else => return
  }

  event.prevent_default()
}

fn step_cursor(x: F64, y: F64) {
  from = editor.cursor else camera.shown.middle
  to = Vector.of(from.plus(Vector { x, y }).nearest_spot())
  editor.aim(to)
  camera.keep_in_view(to)
}
