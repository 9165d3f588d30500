// One sensor's campaign, drawn as trust that flows down from the monitors, through any sensors that
// vouch for it.
import ./campaign
import ./rules/calendar
import ./rules/chains { Chain }
import ./rules/verdicts { Verdict }
import ./words

const width = 1300.0
const label_width = 110.0
const lane_height = 40

// Lane 0 is the monitors', and each of `sensors` has one below it.
type Layout { week_width: F64, sensors: List<Size> }

fn Layout.new(sensor: Size, chains: [Chain], week_count: Int) -> Layout {
  var sensors = List<Size>()
  for link in chains.flat_map(chain => chain.links) {
    if link.sensor != sensor and not sensors.has(link.sensor) { sensors.push(link.sensor) }
  }

  Layout { week_width: (width - label_width) / F64(week_count), sensors: sensors + [sensor] }
}

fn Layout.x(self, week: Size) -> F64 { (label_width + (F64(week) + 0.5) * @week_width).round() }

fn Layout.y(self, sensor: Size) -> Int {
  lane_y(1 + (@sensors.find(sensor) else panic("every sensor in a chain has a lane")))
}

fn lane_y(lane: Int) -> Int { lane * lane_height + lane_height / 2 }

fn Layout.path(self, chain: Chain) -> Text {
  steps = chain.links.map(link => "H{@x(link.week)} V{@y(link.sensor)}")
  "M{@x(chain.monitor_week())} {lane_y(0)} {steps.join(" ")}"
}

fn trusted_chains(verdicts: [Verdict]) -> List<Chain> {
  calendar.runs(verdicts)
    .filter_map(span => if verdicts[span.first] is :trusted(chain) { some(chain) } else { none })
}

pub view ChainDiagram(sensor: Size, verdicts: List<Verdict>) {
  live trusted = trusted_chains(verdicts)
  live layout = Layout(sensor, @trusted, verdicts.size)
  live bottom = @layout.y(sensor)

  <div class="scroller">
    <svg viewBox="0 0 {width} {@bottom + 36}" role="img" aria-label="The chains, week by week">
      <Lane name="Monitors" y={lane_y(0)}/>
      for member in @layout.sensors {
        <Lane name={campaign.plan.sensors[member].name} y={@layout.y(member)}/>
      }

      for week, verdict in verdicts key week {
        <rect
          class="shade-{verdict.shade().name}"
          x={@layout.x(week) - @layout.week_width / 2.0 + 1.0}
          y={@bottom - 13}
          width={@layout.week_width - 2.0}
          height="26"
          rx="4"
        />
        <text class="week" x={@layout.x(week)} y={@bottom + 29}>{week + 1}</text>
      }

      for position, chain in @trusted key position { <Flow layout={@layout} chain={chain}/> }
    </svg>
  </div>
}

view Lane(name: Str, y: Int) {
  <line x1={label_width} x2={width} y1={y} y2={y}/>
  <text class="lane" y={y + 5}>{name}</text>
}

view Flow(layout: Layout, chain: Chain) {
  <path class="descent" d={layout.path(chain)}/>
  <path
    class="source shade-monitor"
    d="M{layout.x(chain.monitor_week())} {lane_y(0) - 9} l9 9 -9 9 -9 -9Z"
  />
  for position, link in chain.links key position {
    <circle
      cx={layout.x(link.week)}
      cy={layout.y(link.sensor)}
      r="6.5"
      data-tip="Week {link.week + 1}: {words.comparison(campaign.plan, chain, position)}"
    />
  }
}
