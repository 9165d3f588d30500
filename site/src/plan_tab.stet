import ./board { Board }
import ./campaign
import ./inspector { Inspector }
import ./legend { BoardLegend }
import ./outage_controls { OutageControls }
import ./picker { Picker }
import ./problems { Lapses, MissedSeasons }
import ./record_controls { RecordControls }
import ./selection
import ./week_map { WeekMap }

var fits_all_weeks = false

pub view PlanTab() {
  if selection.entry is some(entry) {
    <div class="with-side">
      <section class="panel stack" aria-label="Board">
        <div class="row above">
          <p class="muted">
            "Pick a week to see its chain. Drag over several, and type a site to send them there."
          </p>
          <label class="end wide-only">
            <input type="checkbox" role="switch" checked={edit @fits_all_weeks}/>"Fit all weeks"
          </label>
        </div>
        <div class="row controls">
          <OutageControls/><RecordControls week={selection.cursor.column}/>
        </div>
        <Board is_fitted={@fits_all_weeks}/>
        <BoardLegend/>
      </section>
      <aside class="panel stack" aria-label="Selection">
        <Inspector entry={entry}/>
        <Picker/>
        <WeekMap/>
      </aside>
      <div class="panels"><Lapses/><MissedSeasons/></div>
    </div>
  } else {
    <div class="stack">
      <p class="panel empty">"There are no sensors to plan for. Add one under Setup."</p>
      if campaign.plan.is_recorded(0) { <RecordControls week={0}/> }
    </div>
  }
}
