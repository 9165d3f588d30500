// The board has a row for each sensor and a column for each week.
import ./campaign
import ./rules/calendar { Span }
import ./rules/verdicts { SensorWeek }
import ./words

pub view Board() {
  <div id="board" class="board" role="grid" aria-label="Sensors by week" tabindex="0">
    <div class="sheet" style.--weeks={campaign.plan.week_count()}>
      <Headings/>
      <div class="rows" role="rowgroup">
        for sensor, row in campaign.board key sensor { <SensorRow sensor={sensor} row={row}/> }
      </div>
    </div>
  </div>
}

view Headings() {
  live settings = campaign.plan.settings
  live seasons = calendar.seasons(@settings)

  <div class="line" aria-hidden="true">
    <div class="name"></div>
    for span in calendar.runs(@seasons) {
      season = @seasons[span.first]
      <div class="season season-{season.name}" style.--length={span.size()}>
        <span>{season.label}</span>
      </div>
    }
  </div>
  <div class="line" role="row">
    <div class="name muted" role="columnheader">"Week"</div>
    for week in 0..@settings.week_count {
      <div class="week" role="columnheader">
        <b>"{week + 1} "</b>
        {calendar.day_and_month(calendar.first_day(@settings, week))}
      </div>
    }
  </div>
}

view SensorRow(sensor: Size, row: List<SensorWeek>) {
  live name = campaign.plan.sensors[sensor].name

  <div class="line sensor" role="row">
    <div class="name" role="rowheader"><span>{@name}</span></div>
    for stay in calendar.runs(row.map(entry => entry.placement)) {
      place = words.placement_name(campaign.plan, row[stay.first].placement)
      for week in stay.first..=stay.last {
        entry = row[week]
        about = if entry.placement is :at(_) { "{place}. {entry.mark.label}" } else { place }
        <div
          id="cell-{sensor}-{week}"
          role="gridcell"
          class="cell mark-{entry.mark.name}"
          class.starts={week == stay.first}
          class.ends={week == stay.last}
          aria-label="{@name}, week {week + 1}: {about}"
          data-tip="{about}"
        >
          if week == stay.first and entry.mark != :unplanned {
            <span class="place" style.--length={stay.size()}>{place}</span>
          }
        </div>
      }
    }
  </div>
}
