// The controls that mark the selected weeks as having no data, or a monitor as down in them.
import widgets/toasts
import ./campaign
import ./selection

fn mark_no_data() {
  if selection.apply(:mark_no_data) and selection.placements().all(it => it.site() is none) {
    toasts.show("None of the selected weeks is at a site.", kind: :warning)
  }
}

fn set_down(monitor: Size, is_down: Bool) {
  weeks = copy selection.weeks
  campaign.change(plan => plan.set_down(monitor, weeks, is_down))
}

pub view OutageControls() {
  <div class="row outage-controls" role="group" aria-label="Outages in the selected weeks">
    <div class="row">
      <button
        class="small"
        data-tip="The selected sensors measure nothing in the selected weeks"
        on.click={mark_no_data()}
      >
        "Mark No data"
      </button>
      <button
        class="small ghost"
        disabled={not selection.placements().any(it => it is :no_data(_))}
        on.click={selection.apply(:remove_no_data)}
      >
        "Remove No data"
      </button>
    </div>
    <DownControls/>
  </div>
}

view DownControls() {
  // This is a name, since another tab may change the monitor's position.
  var chosen = ""

  live sites = campaign.plan.sites
  live monitors =
    List.filled_by(@sites.size, it => Size(it)).filter(it => @sites[it].kind == :monitor)
  live at_cursor = campaign.plan.site_of(selection.cursor.line, selection.cursor.column)

  // Picking a week at a monitor chooses that monitor.
  task follow_cursor {
    restart on selection.cursor

    if @at_cursor is some(site) and @monitors.has(site) { @chosen = @sites[site].name }
  }

  monitor = @monitors.min_by(it => @sites[it].name != @chosen) else return

  <div class="row">
    <select aria-label="Monitor to mark" value="{@sites[monitor].name}" on.change={@chosen = value}>
      for position in @monitors {
        <option value="{@sites[position].name}">{@sites[position].name}</option>
      }
    </select>
    <button
      class="small"
      data-tip="This monitor checks no sensor in the selected weeks"
      on.click={set_down(monitor, true)}
    >
      "Mark Down"
    </button>
    <button
      class="small ghost"
      disabled={not @sites[monitor].down_weeks.any(week => selection.weeks.has(week))}
      on.click={set_down(monitor, false)}
    >
      "Remove Down"
    </button>
  </div>
}
