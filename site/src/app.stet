// A planner for a microwave link, which checks that the whole beam clears the ground.
import icons { Icon }
import widgets/shortcuts
import widgets/toasts
import widgets/tooltips
import ./advice { Advice }
import ./desk
import ./mast_panel { MastPanel }
import ./path_panel { PathPanel }
import ./radio_panel { RadioPanel }
import ./toolbar { Toolbar }

type Shortcut = undo | redo | cancel

const commands = [
  shortcuts.Command { id: Shortcut.undo, label: "Undo", keys: "mod+z" },
  shortcuts.Command { id: Shortcut.redo, label: "Redo", keys: "mod+shift+z" },
  shortcuts.Command { id: Shortcut.cancel, label: "Cancel a drag", keys: "escape" },
]

view Page() {
  var listener = shortcuts.Listener()

  fn press(event: KeyEvent) {
    shortcut = @listener.press(event, commands) else return
    match shortcut {
      :undo => desk.undo()
      :redo => desk.redo()
      :cancel => desk.cancel_drag()
    }
  }

  <div class="page" on.keydown={press(event)}>
    <header class="masthead">
      <h1><Icon name={icons.radio_tower}/>"Radio Link Clearance"</h1>
      <Toolbar/>
    </header>
    <main>
      <PathPanel/>
      <Advice/>
      <div class="settings across">
        <MastPanel end={:a}/>
        <RadioPanel/>
        <MastPanel end={:b}/>
      </div>
    </main>
    <toasts.ToastList/>
    <tooltips.Tooltips/>
  </div>
}
