import icons { Icon }
import widgets/dialog
import widgets/shortcuts { Command }
import widgets/tabs
import widgets/toasts
import widgets/tooltips
import ./campaign
import ./chains_tab { ChainsTab }
import ./coverage_tab { CoverageTab }
import ./help { Help }
import ./moves_tab { MovesTab }
import ./plan_tab { PlanTab }
import ./setup_tab { SetupTab }
import ./summary { Summary }
import ./toolbar { Toolbar }
import ./unread_plan { UnreadPlan }

table Tab  | label: Str {
  plan     | "Plan"
  coverage | "Coverage"
  moves    | "Moving lists"
  chains   | "Chains"
  setup    | "Setup"
}

type Shortcut = undo | redo

const commands = [
  Command { id: Shortcut.undo, label: "Undo", keys: "mod+z" },
  Command { id: Shortcut.redo, label: "Redo", keys: "mod+shift+z" },
]

var current_tab = Tab.plan
var shows_help = false
var listener = shortcuts.Listener()

fn press(event: KeyEvent) {
  match @listener.press(event, commands) else return {
    :undo => campaign.undo_change()
    :redo => campaign.redo_change()
  }
}

view Page() {
  <div class="app" on.keydown={press(event)}>
    <header class="screen-only">
      <span class="logo"><Icon name={icons.wind}/></span>
      <hgroup>
        <h1>"Air Sensor Rotation"</h1>
        <p>
          "Move a few sensors around Delhi, and keep every reading traceable. "
          <button class="link" on.click={@shows_help = true}>"How it works"</button>
        </p>
      </hgroup>
      <Toolbar/>
    </header>
    <main>
      <UnreadPlan/>
      <div class="overview screen-only">
        <tabs.Tabs
          id="views"
          aria-label="Views"
          items={Tab.all}
          selected={@current_tab}
          on.select={@current_tab = value}
        >
          view label(tab) { {tab.label} }
        </tabs.Tabs>
        <Summary/>
      </div>
      <tabs.Panel id="views">
        match @current_tab {
          :plan => <PlanTab/>
          :coverage => <CoverageTab/>
          :moves => <MovesTab/>
          :chains => <ChainsTab/>
          :setup => <SetupTab/>
        }
      </tabs.Panel>
    </main>
    if @shows_help {
      <Help on.close={@shows_help = false}><shortcuts.Sheet commands={commands}/></Help>
    }
    <dialog.ConfirmDialog/>
    <toasts.ToastList/>
    <tooltips.Tooltips/>
  </div>
}
