// One sensor's chains of comparisons, over the whole campaign.
import browser
import fields
import icons { Icon }
import extra/data_table
import extra/data_table/cells { Cell }
import ./campaign
import ./chain_diagram { ChainDiagram }
import ./chain_steps { ChainSteps, VerdictBadge }
import ./exports
import ./legend { Legend, Swatch }
import ./rules/calendar { Span }
import ./rules/verdicts { Shade, SensorWeek }
import ./selection
import ./words

// Some weeks in a row that all have the same verdict.
data Period { first: Size, last: Size, places: Text }
Period is fields.Fields

fn periods(weeks: [SensorWeek]) -> List<Period> {
  calendar.runs(weeks.map(it => it.verdict)).map(span => {
    placements = weeks[span.first..span.last + 1].map(it => it.placement)
    names = calendar.runs(placements)
      .map(stay => words.placement_name(campaign.plan, placements[stay.first]))
    Period { first: span.first, last: span.last, places: names.join(" → ") }
  })
}

fn download_chains() {
  Files.download(File([exports.weekly_chains(campaign.plan, campaign.board)], "chains.csv"))
}

pub view ChainsTab() {
  live sensor = selection.cursor.line

  if campaign.board.get(@sensor) is some(weeks) {
    trusted = weeks.count(it => it.verdict is :trusted(_))
    <section class="panel stack">
      <SensorChoice/>
      <div class="row">
        <h2>
          "{campaign.plan.sensors[@sensor].name} is trusted in {trusted} of {weeks.size.with_noun("week", "weeks")}"
        </h2>
        <div class="row end screen-only">
          <button class="ghost" on.click={Window.print()}>
            <Icon name={icons.printer}/>"Print"
          </button>
          <button class="ghost" on.click={download_chains()}>
            <Icon name={icons.download}/>"All sensors (CSV)"
          </button>
        </div>
      </div>
      if campaign.plan.recorded_weeks == 0 {
        <p>"These chains follow the plan. They don't show which visits took place."</p>
      } else {
        <p>
          "Recorded through week {campaign.plan.recorded_weeks}. Any later weeks follow the plan."
        </p>
      }
      <ChainDiagram sensor={@sensor} verdicts={weeks.map(it => it.verdict)}/>
      <Legend>
        for shade in [Shade.direct, :relayed, :untrusted, :no_data] {
          <Swatch shade={shade.name}>{shade.label}</Swatch>
        }
      </Legend>
      <PeriodTable weeks={weeks}/>
    </section>
  } else {
    <p class="panel empty">"There are no sensors to trace. Add one under Setup."</p>
  }
}

view SensorChoice() {
  <div class="row screen-only" role="group" aria-label="Sensor" style.--gap="0.3rem">
    for line, sensor in campaign.plan.sensors key line {
      is_chosen = line == selection.cursor.line
      <button
        class="small"
        class.primary={is_chosen}
        aria-pressed={is_chosen}
        on.click={selection.select(Cell { ..selection.cursor, line })}
      >
        {sensor.name}
      </button>
    }
  </div>
}

view PeriodTable(weeks: List<SensorWeek>) {
  live columns = [
    data_table.column("when", "When", width: 130, has_data: false),
    data_table.column("verdict", "Verdict", width: 160, has_data: false),
    data_table.column("chain", "Chain of comparisons", has_data: false),
    data_table.column("places", "Where it is", sortable: false, cell_class: "wrap"),
  ]
  live table =
    data_table.table(periods(weeks), period => "{period.first}", @columns, is_paged: false)

  <data_table.Table table={@table} label="Chains">
    view cell(period, field) {
      verdict = weeks.get(period.first)?.verdict else return
      match field {
        "when" => "{Span { first: period.first, last: period.last }.label()}"
        "verdict" => <VerdictBadge verdict={verdict}/>
        "chain" => if verdict.chain() is some(chain) { <ChainSteps chain={chain}/> } else { "None" }
        else => "{period.places}"
      }
    }
  </data_table.Table>
}
