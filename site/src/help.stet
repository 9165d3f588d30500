import widgets/dialog { Dialog }
import widgets/shortcuts { Command }
import ./campaign

// The board hears these keys itself, so they're only listed here.
const board_keys = [
  Command { id: 1, label: "Move (any arrow)", keys: "right" },
  Command { id: 2, label: "Select more", keys: "shift+right" },
  Command { id: 3, label: "Choose a site, or just start typing", keys: "enter" },
  Command { id: 4, label: "Clear the selected weeks", keys: "delete" },
]

// Its children list the shortcuts that work everywhere.
pub view Help(children: view(), on.close) {
  live settings = campaign.plan.settings

  <Dialog aria-label="How it works" on.close={on.close()}>
    <div class="stack">
      <h2 tabindex="-1" autofocus>"How it works"</h2>
      <p>
        "Cheap sensors drift. A week beside a " <b>"reference monitor"</b>
        " checks a sensor, and is the first link of a chain. In a later week, that sensor can check "
        "another by sharing its site, which adds a link."
      </p>
      <p class="limits">
        "A neighborhood's week is " <b>"covered"</b>
        " if a sensor there has a chain of at most {@settings.max_links.with_noun("link", "links")}, "
        "begun at most {@settings.max_age.with_noun("week", "weeks")} before."
      </p>
      <p>
        "Passing a check on never makes it newer, so sensors can't keep each other trusted in a "
        "circle. You can change the limits under Setup."
      </p>
      <p>
        "Mark a sensor's weeks " <b>"No data"</b> ", or a monitor " <b>"Down"</b>
        ", and no chain rests on what was missed. Once the board shows what happened, "
        <b>"record"</b> " those weeks. They can't change until you reopen them."
      </p>
      <shortcuts.Sheet commands={board_keys}/>
      children()
      <p class="muted">"The plan stays in this browser. Save it as a file to keep or share it."</p>
      <button on.click={on.close()}>"Close"</button>
    </div>
  </Dialog>
}
