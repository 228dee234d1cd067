// The keyboard's shortcuts, and a slider's keys.
import widgets/shortcuts { Command }
import ./desk

type Shortcut = undo | redo | cancel

const commands = [
  Command { id: Shortcut.undo, label: "Undo", keys: "mod+z" },
  Command { id: Shortcut.redo, label: "Redo", keys: "mod+shift+z" },
  Command { id: Shortcut.cancel, label: "Cancel a drag", keys: "escape" },
]

var listener = shortcuts.Listener()

pub fn press(event: KeyEvent) {
  // Escape is left alone at other times, since it also closes the table of points.
  offered = commands.filter(command => command.id != :cancel or desk.has_drag)
  shortcut = @listener.press(event, offered) else return
  match shortcut {
    :undo => desk.undo()
    :redo => desk.redo()
    :cancel => desk.cancel_drag()
  }
}

// Where a key takes a slider that's at `now`, or none if the key is left to the browser.
pub fn slide(event: KeyEvent, now: Int, least: Int, most: Int) -> Int? {
  if event.alt or event.ctrl or event.meta { return none }
  wanted = match event.key {
    "ArrowUp" | "ArrowRight" => now + 1
    "ArrowDown" | "ArrowLeft" => now - 1
    "PageUp" => now + 10
    "PageDown" => now - 10
    "Home" => least
    "End" => most
    else => return none
  }

  event.prevent_default()
  wanted.clamp(least, most)
}
