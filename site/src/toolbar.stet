// The buttons that act on the whole plan.
import icons { Icon }
import widgets/toasts
import ./campaign
import ./plan_files { PlanFiles }
import ./rules/planner

fn fill_weeks() {
  before = campaign.weeks_drawn_as(:unplanned)
  if not campaign.change(plan => planner.fill(edit plan)) { return }
  left = campaign.weeks_drawn_as(:unplanned)
  filled = "Filled {(before - left).with_noun("sensor-week", "sensor-weeks")}"
  if campaign.plan.sites.all(site => site.kind != :monitor) {
    toasts.show("Nothing can be trusted without a monitor. Add one under Setup.", kind: :warning)
  } else if left > 0 {
    toasts.show("{filled}, and found no use for {left}.")
  } else {
    toasts.show("{filled}.", kind: :success)
  }
}

pub view Toolbar() {
  <div class="row" style.--gap="0.2rem">
    <button
      class="icon ghost"
      aria-label="Undo"
      data-tip="Undo"
      disabled={not campaign.can_undo}
      on.click={campaign.undo_change()}
    >
      <Icon name={icons.undo_2}/>
    </button>
    <button
      class="icon ghost"
      aria-label="Redo"
      data-tip="Redo"
      disabled={not campaign.can_redo}
      on.click={campaign.redo_change()}
    >
      <Icon name={icons.redo_2}/>
    </button>
    <PlanFiles/>
    <button
      class="primary"
      data-tip="Plans checks and visits around what's already decided"
      disabled={campaign.weeks_drawn_as(:unplanned) == 0}
      on.click={fill_weeks()}
    >
      <Icon name={icons.sparkles}/>"Fill unplanned weeks"
    </button>
  </div>
}
