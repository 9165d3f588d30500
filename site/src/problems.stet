// What's still wrong with the plan.
import extra/data_table/cells { Cell }
import ./campaign
import ./chain_steps { VerdictBadge }
import ./rules/calendar { Season }
import ./rules/clearing
import ./rules/coverage
import ./selection

fn clear_lapses() {
  campaign.change(plan => plan = clearing.without_lapses(campaign.traced))
}

pub view Lapses() {
  live can_clear = campaign.lapses.any(it => not campaign.plan.is_recorded(it.weeks.last))

  <section class="panel stack" aria-label="Untrusted readings">
    <div class="row">
      <h2>"Untrusted readings"</h2>
      if not campaign.lapses.is_empty() {
        <button
          class="small end"
          data-tip="Makes them unplanned, so that they can be filled again"
          disabled={not @can_clear}
          on.click={clear_lapses()}
        >
          "Clear these weeks"
        </button>
      }
    </div>
    if campaign.lapses.is_empty() {
      <p class="status success">"The plan has no untrusted readings."</p>
    }
    if campaign.lapses.any(it => campaign.plan.is_recorded(it.weeks.first)) {
      <p class="muted">"Those in recorded weeks aren't cleared."</p>
    }
    <ul class="lapses">
      for lapse in campaign.lapses key (lapse.sensor, lapse.weeks.first) {
        <li>
          <button
            class="plain"
            on.click={
              selection.select(Cell { line: lapse.sensor, column: lapse.weeks.first })
              selection.scroll_to_cursor()
            }
          >
            <span>
              <b>{campaign.plan.sensors[lapse.sensor].name}</b>
              " at {campaign.plan.sites[lapse.site].name}, {lapse.weeks.label()} "
            </span>
            <VerdictBadge verdict={campaign.board[lapse.sensor][lapse.weeks.first].verdict}/>
          </button>
        </li>
      }
    </ul>
  </section>
}

pub view MissedSeasons() {
  <section class="panel stack" aria-label="Missed seasons">
    <h2>"Missed seasons"</h2>
    if coverage.complete_count(campaign.reports) == campaign.reports.size {
      <p class="status success">"No neighborhood misses a season."</p>
    }

    for season in Season.all {
      names = coverage.names_missing(campaign.reports, season)
      if names.is_empty() { continue }
      <p class="missed">
        <b class="warning">"{season.label} ({names.size}): "</b>
        {names.join(", ")}
      </p>
    }
  </section>
}
