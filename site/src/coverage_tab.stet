// Each neighborhood's covered weeks, season by season.
import fields
import icons { Icon }
import extra/data_table
import ./campaign
import ./legend { Legend, Swatch }
import ./names
import ./rules/calendar { Season }
import ./rules/coverage { Report, Score }

data Row { site: Int, name: Text, missed: Int }
Row is fields.Fields

live seasons = calendar.seasons(campaign.plan.settings)

live rows = names.alphabetical(campaign.reports.map(row_for), row => row.name)

fn row_for(report: Report) -> Row {
  Row { site: report.site, name: report.name, missed: report.missed().size }
}

fn columns_for(weekly: [Season]) -> List<data_table.Column> {
  var columns: List<data_table.Column> = [
    data_table.column("name", "Neighborhood", width: 170, cell_class: "wrap"),
    data_table.column("missed", "Seasons missed", width: 160, searchable: false),
  ]

  for season in Season.all.filter(it => weekly.has(it)) {
    columns.push(
      data_table.column(season.name, season.label, width: 112, numeric: true, has_data: false)
    )
  }

  columns + [data_table.column("weeks", "Week by week", has_data: false)]
}

pub view CoverageTab() {
  live goal = campaign.plan.settings.season_goal.with_noun("covered week", "covered weeks")
  live table = data_table.table(
    @rows,
    row => "{row.site}",
    columns_for(@seasons),
    default_sort: "-missed",
    is_paged: false,
  )

  <section class="panel stack">
    <div class="row">
      <hgroup>
        <h2>"Covered weeks in each season"</h2>
        <p>"A neighborhood needs {@goal} in a season, or it misses that season."</p>
      </hgroup>
      <div class="end"><data_table.Search table={@table} label="Find a neighborhood"/></div>
    </div>
    <data_table.Table
      table={@table}
      label="Coverage"
      empty="There are no neighborhoods. Add one under Setup."
      class="long-table"
    >
      view cell(row, field) {
        report = campaign.reports.first_where(it => it.site == row.site) else return
        if report.scores.first_where(it => it.season.name == field) is some(score) {
          <SeasonScore score={score}/>
        } else if field == "weeks" {
          <Strip report={report}/>
        } else {
          {@table.cell_text(row, field)}
        }
      }
    </data_table.Table>
    <Legend>
      <Swatch shade="covered">"Covered"</Swatch>
      <Swatch shade="untrusted">"A sensor is there, but isn't trusted"</Swatch>
      <Swatch shade="no_data">"No data"</Swatch>
      <Swatch shade="empty">"No sensor"</Swatch>
    </Legend>
  </section>
}

view SeasonScore(score: Score) {
  if score.is_missed() {
    <span class="score badge warning">
      <Icon name={icons.triangle_alert}/>"{score.covered} of {score.needed}"
    </span>
  } else {
    <span class="score">{score.covered}</span>
  }
  if campaign.plan.recorded_weeks > 0 {
    <small class="recorded muted">"{score.recorded} recorded"</small>
  }
}

view Strip(report: Report) {
  live spans = calendar.runs(report.covers).filter(span => report.covers[span.first] == :covered)
  live covered = @spans.map(span => span.label()).join(", ")
  live summary = if @spans.is_empty() { "Never covered" } else { "Covered in {@covered}" }

  <div class="strip" role="img" tabindex="0" aria-label={@summary} data-tip="{@summary}">
    for week, cover in report.covers key week {
      <i
        class="shade-{cover.name}"
        class.new-season={week > 0 and @seasons.get(week - 1) != @seasons.get(week)}
      ></i>
    }
  </div>
}
