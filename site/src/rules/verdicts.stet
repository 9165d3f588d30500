// Whether each sensor can be trusted in each week, and if it can't, why not.
import ./calendar { Span }
import ./chains { Chain, Link, has_no_circle, vouches_for }
import ./coverage { Traced }
import ./plan { Placement, Plan, most_links }
import ./trust { WeekOfTrust }

pub type Verdict =
  | trusted(Chain)
  | too_long(Chain)  // It's recent enough, but has too many links.
  | too_old(Chain)   // This is the last chain that the sensor was trusted by.
  | unchecked

pub fn Verdict.chain(self) -> Chain? {
  match self {
    :trusted(chain) | :too_long(chain) | :too_old(chain) => chain
    :unchecked => none
  }
}

// How one week of one sensor is drawn.
pub table Mark | label: Str {
  monitor      | "At a monitor"
  direct       | "Trusted directly"
  relayed      | "Trusted through another sensor"
  untrusted    | "Not trusted"
  held         | "Held at the office"
  unplanned    | "Unplanned"
}

// How a reading with this verdict is drawn.
pub fn Verdict.mark(self) -> Mark {
  :trusted(chain) = self else return :untrusted
  if chain.links.size == 1 { :direct } else { :relayed }
}

pub data SensorWeek { placement: Placement, verdict: Verdict, mark: Mark }

// There's a row for each sensor, with an entry for each week of the campaign.
pub type Board = List<List<SensorWeek>>

// The entry has the plan's placement and the chain that was traced, and its mark means what it
// says.
pub spec fn SensorWeek.shows(self, traced: Traced, sensor: Int, week: Int) -> Bool {
  found = traced.chains[week][sensor]
  is_reading = @placement is :at(_) and not traced.plan.is_at_monitor(sensor, week)
  @placement == traced.plan.sensors[sensor].weeks[week]
    and found == (if @verdict is :trusted(chain) { some(chain) } else { none })
    and match @mark {
      :monitor => traced.plan.is_at_monitor(sensor, week) and found is not none
      :direct => is_reading and found is some(chain) and chain.links.size == 1
      :relayed => is_reading and found is some(chain) and chain.links.size > 1
      :untrusted => is_reading and found is none
      :held => @placement == :held
      :unplanned => @placement == :unplanned
    }
}

pub spec fn is_board_of(board: [List<SensorWeek>], traced: Traced) -> Bool {
  board.size == traced.plan.sensors.size and every sensor in 0..board.size {
    board[sensor].size == traced.plan.week_count()
      and every week in 0..board[sensor].size { board[sensor][week].shows(traced, sensor, week) }
  }
}

pub fn judge(traced: Traced) -> Board {
  claim is_board_of(result, traced)

  var lenient = copy traced.plan
  lenient.settings.max_links = most_links
  long_chains = trust.trace_campaign(lenient)

  List.filled_by(traced.plan.sensors.size, sensor => {
    List.filled_by(traced.plan.week_count(), week => judge_week(traced, long_chains, sensor, week))
  })
}

fn judge_week(traced: Traced, long_chains: [WeekOfTrust], sensor: Size, week: Size) -> SensorWeek {
  proved require sensor < traced.plan.sensors.size and week < traced.plan.week_count()
  claim result.shows(traced, sensor, week)

  // A week at a monitor is a chain by itself.
  prove if traced.plan.is_at_monitor(sensor, week) {
    vouches_for(traced.plan, [Link { sensor, week }], sensor, week)
  }

  placement = traced.plan.sensors[sensor].weeks[week]
  verdict = verdict_for(traced.chains, long_chains, sensor, week)
  SensorWeek { placement, verdict, mark: mark_for(traced.plan, placement, verdict) }
}

// No week is drawn as trusted without a good chain, or as untrusted if any chain vouches for it.
pub proof fn colors_are_earned(traced: Traced, sensor: Size, week: Size, links: [Link]) {
  require sensor < traced.plan.sensors.size and week < traced.plan.week_count()

  spec entry = judge(traced)[sensor][week]
  claim if entry.mark is :monitor | :direct | :relayed {
    entry.verdict is :trusted(chain)
      and vouches_for(traced.plan, chain.links, sensor, week)
      and has_no_circle(chain.links)
  }

  claim if vouches_for(traced.plan, links, sensor, week) { entry.mark != :untrusted }
}

fn verdict_for(
  chains: [WeekOfTrust],
  long_chains: [WeekOfTrust],
  sensor: Size,
  week: Size,
) -> Verdict {
  // Looking for a reason never changes who is trusted.
  claim chains[week][sensor] == if result is :trusted(chain) { some(chain) } else { none }

  if chains[week][sensor] is some(chain) { return :trusted(chain) }
  if long_chains[week][sensor] is some(chain) { return :too_long(chain) }
  for earlier in reverse 0..week {
    if chains[earlier][sensor] is some(chain) { return :too_old(chain) }
  }

  :unchecked
}

fn mark_for(plan: Plan, placement: Placement, verdict: Verdict) -> Mark {
  match (placement, verdict) {
    (:unplanned, _) => :unplanned
    (:held, _) => :held
    (:at(site), _) if plan.sites[site].kind == :monitor => :monitor
    else => verdict.mark()
  }
}

// Some weeks in a row in which a sensor takes readings at one site that can't be trusted.
pub data Lapse { sensor: Size, site: Size, weeks: Span }

// The earliest comes first.
pub fn lapses(board: Board) -> List<Lapse> {
  var found = List<Lapse>()
  for sensor, row in board {
    for weeks in calendar.runs(row.map(it => (it.placement, it.mark))) {
      if row[weeks.first].mark == :untrusted and row[weeks.first].placement is :at(site) {
        found.push(Lapse { sensor, site, weeks })
      }
    }
  }

  found.sorted_by(lapse => lapse.weeks.first)
}

// How many covered weeks would be lost if the sensor didn't turn up in this week.
pub fn weeks_at_stake(traced: Traced, sensor: Size, week: Size) -> Int {
  var without = copy traced.plan
  without.place(sensor, week, :unplanned)
  coverage.covered_weeks(traced.reports()) - coverage.covered_weeks(Traced(without).reports())
}
