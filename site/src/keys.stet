// The keys that work anywhere on the page. Those that move a grid are in map/grid_mark.stet.
import widgets/shortcuts { Command }
import ./help
import ./map/drag
import ./plan

type Shortcut = undo | redo | help

const commands: List<Command<Shortcut>> = [
  Command { id: Shortcut.undo, label: "Undo", keys: "mod+z" },
  Command { id: Shortcut.redo, label: "Redo", keys: "mod+shift+z" },
  Command { id: Shortcut.help, label: "Show this help", keys: "?" },
]

var listener = shortcuts.Listener()

pub fn hear_key(event: KeyEvent) {
  if event.key == "Escape" { drag.cancel() }
  shortcut = @listener.press(event, commands) else return
  match shortcut {
    :undo => plan.step_back()
    :redo => plan.step_forward()
    :help => help.open()
  }
}

pub view ShortcutSheet() { <shortcuts.Sheet commands={commands}/> }
