import ./board { Board }
import ./inspector { Inspector }
import ./legend { MarkLegend }
import ./picker { Picker }
import ./problems { Lapses, MissedSeasons }
import ./selection

pub view PlanTab() {
  if selection.entry is some(entry) {
    <div class="with-side">
      <section class="panel stack" aria-label="Board">
        <Board/>
        <MarkLegend/>
      </section>
      <aside class="panel stack" aria-label="Selection">
        <Inspector entry={entry}/>
        <Picker/>
      </aside>
      <div class="problems"><Lapses/><MissedSeasons/></div>
    </div>
  } else {
    <p class="panel empty">"There are no sensors to plan for. Add one under Setup."</p>
  }
}
