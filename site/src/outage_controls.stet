// The controls that mark the selected weeks as having no data, or a monitor as down in them.
import widgets/toasts
import ./campaign
import ./rules/sites { Site }
import ./selection

// The monitor as it was when it was chosen in the menu.
var choice: Site? = none

// Setup or another tab may have changed the chosen monitor, so it's found again by its name, or
// else by its place on the map. If it's gone, or none was chosen, this falls back to the first
// monitor. It's none only if the plan has no monitor.
fn monitor_to_mark(monitors: [Size]) -> Size? {
  sites = campaign.plan.sites
  monitors.first_where(it => @choice?.name == sites[it].name)
    else monitors.first_where(it => @choice?.spot == sites[it].spot)
    else monitors.first()
}

fn mark_no_data() {
  if selection.apply(:mark_no_data) and selection.placements().all(it => it.site() is none) {
    toasts.show("None of the selected weeks is at a site.", kind: :warning)
  }
}

fn set_down(monitor: Size, is_down: Bool) {
  weeks = copy selection.weeks
  campaign.change(plan => plan.set_down(monitor, weeks, is_down))
}

pub view OutageControls() {
  <div class="row outage-controls" role="group" aria-label="Outages in the selected weeks">
    <div class="row">
      <button
        class="small"
        data-tip="The selected sensors measure nothing in the selected weeks"
        on.click={mark_no_data()}
      >
        "Mark No data"
      </button>
      <button
        class="small ghost"
        disabled={not selection.placements().any(it => it is :no_data(_))}
        on.click={selection.apply(:remove_no_data)}
      >
        "Remove No data"
      </button>
    </div>
    <DownControls/>
  </div>
}

view DownControls() {
  live sites = campaign.plan.sites
  live monitors = campaign.plan.sites_of(:monitor)

  monitor = monitor_to_mark(@monitors) else return

  <div class="row">
    <select
      aria-label="Monitor to mark"
      value="{@sites[monitor].name}"
      on.change={@choice = @sites.first_where(it => it.name == value)}
    >
      for position in @monitors {
        <option value="{@sites[position].name}">{@sites[position].name}</option>
      }
    </select>
    <button
      class="small"
      data-tip="This monitor checks no sensor in the selected weeks"
      on.click={set_down(monitor, true)}
    >
      "Mark Down"
    </button>
    <button
      class="small ghost"
      disabled={not @sites[monitor].down_weeks.any(week => selection.weeks.has(week))}
      on.click={set_down(monitor, false)}
    >
      "Remove Down"
    </button>
  </div>
}
