// The city in the selected week. A click on a site sends the selected sensors there.
import extra/zoomable { Zoomable }
import ./campaign
import ./delhi { DelhiMap, Pin, PinName }
import ./legend { Legend, Swatch }
import ./rules/calendar
import ./rules/sites { Kind }
import ./selection

pub view WeekMap() {
  live plan = campaign.plan
  live week = selection.cursor.column
  live season = calendar.season_of(@plan.settings, @week)
  live short_sites = campaign.reports.filter(it => it.missed().has(@season)).map(it => it.site)

  <small class="muted">"Or click a site on this map of week {@week + 1}."</small>
  <Zoomable label="Map" class="week-map">
    <DelhiMap aria-label="The sites in week {@week + 1}">
      // The monitors come last, so that no neighborhood hides one or takes its click.
      for layer in [Kind.neighborhood, :monitor] {
        for position, site in @plan.sites key position {
          if site.kind != layer { continue }
          present = @plan.sensors.count(sensor => sensor.weeks[@week].site() == position)
          <Pin
            site={site}
            week={@week}
            caption={
              if present > 1 or (present == 1 and site.kind == :monitor) { "{present}" } else { "" }
            }
            class="shade-{campaign.traced.cover(position, @week).name}"
            class.short={@short_sites.has(position)}
            style.cursor="pointer"
            on.click={selection.assign(:at(position))}
          />
        }
      }

      if @plan.site_of(selection.cursor.line, @week) is some(site) {
        <PinName name={@plan.sites[site].name} spot={@plan.sites[site].spot}/>
      }
    </DelhiMap>
  </Zoomable>
  <Legend>
    <Swatch shade="monitor">"Monitor"</Swatch>
    <Swatch shade="down">"Down"</Swatch>
    <Swatch shade="covered">"Covered"</Swatch>
    <Swatch shade="untrusted">"Not trusted"</Swatch>
    <Swatch shade="no_data">"No data"</Swatch>
    <Swatch shade="short">"Short this season"</Swatch>
  </Legend>
}
