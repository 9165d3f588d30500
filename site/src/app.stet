import icons { Icon }
import widgets/shortcuts { Command }
import widgets/toasts
import widgets/tooltips
import ./campaign
import ./plan_tab { PlanTab }
import ./summary { Summary }
import ./toolbar { Toolbar }

type Shortcut = undo | redo

const commands = [
  Command { id: Shortcut.undo, label: "Undo", keys: "mod+z" },
  Command { id: Shortcut.redo, label: "Redo", keys: "mod+shift+z" },
]

var listener = shortcuts.Listener()

fn press(event: KeyEvent) {
  match @listener.press(event, commands) else return {
    :undo => campaign.undo_change()
    :redo => campaign.redo_change()
  }
}

view Page() {
  <div class="app" on.keydown={press(event)}>
    <header>
      <span class="logo"><Icon name={icons.wind}/></span>
      <hgroup>
        <h1>"Air Sensor Rotation"</h1>
        <p>"Move a few sensors around Delhi, and keep every reading traceable."</p>
      </hgroup>
      <Toolbar/>
    </header>
    <main>
      <div class="overview"><Summary/></div>
      <PlanTab/>
    </main>
    <toasts.ToastList/>
    <tooltips.Tooltips/>
  </div>
}
