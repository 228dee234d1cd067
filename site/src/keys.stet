// The keyboard's shortcuts.
import widgets/shortcuts { Command }
import ./desk

type Shortcut = undo | redo | cancel

const commands = [
  Command { id: Shortcut.undo, label: "Undo", keys: "mod+z" },
  Command { id: Shortcut.redo, label: "Redo", keys: "mod+shift+z" },
  Command { id: Shortcut.cancel, label: "Cancel a drag", keys: "escape" },
]

var listener = shortcuts.Listener()

pub fn press(event: KeyEvent) {
  // Escape is left alone at other times, since it also closes the table of points.
  offered = commands.filter(command => command.id != :cancel or desk.has_drag)
  shortcut = @listener.press(event, offered) else return
  match shortcut {
    :undo => desk.undo()
    :redo => desk.redo()
    :cancel => desk.cancel_drag()
  }
}
