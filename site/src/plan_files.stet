// Saving the plan as a file, opening one, and starting over.
import browser
import icons { Icon }
import json
import uploads { FileButton }
import widgets/menus { Menu, MenuItem }
import widgets/toasts
import ./campaign
import ./old_plans
import ./questions { confirm_clearing, confirm_replacing }
import ./rules/example
import ./rules/plan { Plan }

fn save_file() {
  Files.download(File([json.encode(campaign.plan)], "sensor-plan.json"))
}

// The plan from a file, until the coordinator has been asked about it.
var offered: Plan? = none

// A question from the file button's own handler may be withdrawn when its field is replaced.
task ask_about_file {
  run while @offered is not none

  if @offered.take() is some(opened) { replace_plan("Replace the plan with this file's?", opened) }
}

action open_file(file: File) {
  queue if running

  text = await Files.read_text(file) else ""
  if json.try_decode<Plan>(text) is some(opened) {
    @offered = opened
  } else if old_plans.refused_name(text) is some(name) {
    toasts.show(
      "The name “{name}” would be unclear on a moving list. Change it in the file, and try again.",
      kind: :error,
    )
  } else {
    toasts.show("That file isn't a plan that this page can read.", kind: :error)
  }
}

action replace_plan(question: Text, replacement: Plan) {
  skip if running

  if await confirm_replacing(question) { campaign.change(plan => plan = copy replacement) }
}

action clear_weeks() {
  skip if running

  if await confirm_clearing() { campaign.change(plan => plan.clear_weeks()) }
}

pub view PlanFiles() {
  <FileButton
    class="icon ghost"
    aria-label="Open a plan"
    data-tip="Open a plan"
    accept=".json"
    multiple={false}
    on.files={for file in value { open_file(file) }}
  >
    <Icon name={icons.folder_open}/>
  </FileButton>
  <button
    class="icon ghost"
    aria-label="Save as a file"
    data-tip="Save as a file"
    on.click={save_file()}
  >
    <Icon name={icons.save}/>
  </button>
  <Menu class="icon ghost" aria-label="Start over" data-tip="Start over">
    view label() { <Icon name={icons.file_plus}/> }
    <MenuItem on.click={clear_weeks()}>"Clear every week"</MenuItem>
    <MenuItem
      on.click={replace_plan("Replace the plan with an empty one?", Plan(campaign.plan.settings))}
    >
      "Start with no sensors or sites"
    </MenuItem>
    <MenuItem on.click={replace_plan("Replace the plan with the example?", example.campaign())}>
      "Load the Delhi example"
    </MenuItem>
  </Menu>
}
