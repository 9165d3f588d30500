// Whether each sensor can be trusted in each week, and if it can't, why not.
import ./calendar { Span }
import ./chains {
  Chain, Link, has_no_circle, has_no_recent_chain, is_recent, leads_to, vouches_for,
}
import ./coverage { Traced }
import ./plan { Placement, Plan }
import ./trust

part proofs/verdicts

pub type Verdict =
  | trusted(Chain)
  | too_long(Chain)  // It's recent enough, but has too many links.
  | too_old(Chain)   // This is the sensor's last chain that was recent enough.
  | unchecked
  | no_data

pub fn Verdict.chain(self) -> Chain? {
  match self {
    :trusted(chain) | :too_long(chain) | :too_old(chain) => chain
    :unchecked | :no_data => none
  }
}

// The reason that's given is true, and the chain that's shown with it is real.
pub spec fn Verdict.is_true_of(self, plan: Plan, sensor: Int, week: Int) -> Bool {
  match self {
    :trusted(chain) => vouches_for(plan, chain.links, sensor, week)
    :too_long(chain) =>
      is_recent(plan, chain.links, sensor, week) and chain.links.size > plan.settings.max_links
    :too_old(chain) => leads_to(plan, chain.links, sensor, week)
      and has_no_recent_chain(plan, sensor, week)
      and any earlier in 0..week { is_recent(plan, chain.links, sensor, earlier) }
    :unchecked => every earlier in 0..=week { has_no_recent_chain(plan, sensor, earlier) }
    :no_data => plan.sensors[sensor].weeks[week] is :no_data(_)
  }
}

// How one week of one sensor is drawn.
pub table Shade | label: Str {
  monitor       | "At a monitor"
  direct        | "Trusted directly"
  relayed       | "Trusted through another sensor"
  untrusted     | "Not trusted"
  no_data       | "No data"
  held          | "Held at the office"
  unplanned     | "Unplanned"
}

// How a reading with this verdict is drawn.
pub fn Verdict.shade(self) -> Shade {
  match self {
    :trusted(chain) => if chain.links.size == 1 { :direct } else { :relayed }
    :no_data => :no_data
    else => :untrusted
  }
}

pub data SensorWeek { placement: Placement, verdict: Verdict, shade: Shade }

// There's a row for each sensor, with an entry for each week of the campaign.
pub type Board = List<List<SensorWeek>>

// The entry has the plan's placement and the chain that was traced, and its shade means what it
// says.
pub spec fn SensorWeek.shows(self, traced: Traced, sensor: Int, week: Int) -> Bool {
  found = traced.chains[week][sensor]
  is_reading = @placement is :at(_) and not traced.plan.is_checked(sensor, week)
  @placement == traced.plan.sensors[sensor].weeks[week]
    and (@verdict == :no_data) == (@placement is :no_data(_))
    and (@verdict == :no_data
      or found == (if @verdict is :trusted(chain) { some(chain) } else { none }))
    and match @shade {
      :monitor => traced.plan.is_checked(sensor, week) and found is not none
      :direct => is_reading and found is some(chain) and chain.links.size == 1
      :relayed => is_reading and found is some(chain) and chain.links.size > 1
      :untrusted => is_reading and found is none
      :no_data => @placement is :no_data(_)
      :held => @placement == :held
      :unplanned => @placement == :unplanned
    }
}

pub spec fn is_board_of(board: [List<SensorWeek>], traced: Traced) -> Bool {
  board.size == traced.plan.sensors.size and every sensor in 0..board.size {
    board[sensor].size == traced.plan.week_count()
      and every week in 0..board[sensor].size { board[sensor][week].shows(traced, sensor, week) }
  }
}

pub fn judge(traced: Traced) -> Board {
  claim is_board_of(result, traced)
  claim every sensor in 0..result.size {
    every week in 0..result[sensor].size {
      result[sensor][week].verdict.is_true_of(traced.plan, sensor, week)
    }
  }

  recent = trust.trace_any_length(traced.plan)
  List.filled_by(traced.plan.sensors.size, sensor => {
    List.filled_by(traced.plan.week_count(), week => judge_week(traced, recent, sensor, week))
  })
}

fn judge_week(traced: Traced, recent: [List<Chain?>], sensor: Size, week: Size) -> SensorWeek {
  proved require can_judge(traced.plan, recent, sensor, week)
  claim result.shows(traced, sensor, week) and result.verdict.is_true_of(traced.plan, sensor, week)

  proof check_is_a_chain(traced.plan, sensor, week)
  placement = traced.plan.sensors[sensor].weeks[week]
  verdict = verdict_for(traced, recent, sensor, week)
  SensorWeek { placement, verdict, shade: shade_for(traced.plan, placement, verdict, week) }
}

fn verdict_for(traced: Traced, recent: [List<Chain?>], sensor: Size, week: Size) -> Verdict {
  proved require can_judge(traced.plan, recent, sensor, week)
  claim result.is_true_of(traced.plan, sensor, week)

  claim (result == :no_data) == (traced.plan.sensors[sensor].weeks[week] is :no_data(_))

  // Looking for a reason never changes who is trusted.
  claim result == :no_data
    or traced.chains[week][sensor] == if result is :trusted(chain) { some(chain) } else { none }

  if traced.plan.sensors[sensor].weeks[week] is :no_data(_) { return :no_data }
  if traced.chains[week][sensor] is some(chain) { return :trusted(chain) }
  if recent[week][sensor] is some(chain) { return :too_long(chain) }
  for earlier in reverse 0..week {
    if recent[earlier][sensor] is some(chain) { return :too_old(chain) }
  }

  :unchecked
}

fn shade_for(plan: Plan, placement: Placement, verdict: Verdict, week: Size) -> Shade {
  match (placement, verdict) {
    (:unplanned, _) => :unplanned
    (:held, _) => :held
    (:at(site), _) if plan.sites[site].can_check(week) => :monitor
    else => verdict.shade()
  }
}

// Some weeks in a row in which a sensor's readings at one site can't be trusted, for one reason.
pub data Lapse { sensor: Size, site: Size, weeks: Span }

pub fn Lapse.has(self, sensor: Int, week: Int) -> Bool { @sensor == sensor and @weeks.has(week) }

// The sensor whose row this is spends all of those weeks at that site, and isn't trusted in any,
// for the same reason.
spec fn Lapse.is_true_of(self, row: [SensorWeek]) -> Bool {
  @weeks.last < row.size and every week in @weeks.first..=@weeks.last {
    row[week].shade == :untrusted
      and row[week].placement == :at(@site)
      and row[week].verdict == row[@weeks.first].verdict
  }
}

spec fn Lapse.is_apart_from(self, other: Lapse) -> Bool {
  @sensor != other.sensor or @weeks.last < other.weeks.first or other.weeks.last < @weeks.first
}

spec fn are_apart(found: [Lapse]) -> Bool {
  every i in 0..found.size {
    every j in 0..i { found[j].is_apart_from(found[i]) }
  }
}

// The earliest comes first.
pub fn lapses(board: Board) -> List<Lapse> {
  // Every untrusted reading is listed just once, and nothing else is.
  claim every sensor in 0..board.size {
    every week in 0..board[sensor].size {
      if board[sensor][week].shade == :untrusted and board[sensor][week].placement is :at(_) {
        any lapse in result { lapse.has(sensor, week) }
      }
    }
  }

  claim are_apart(result)
  claim every lapse in result {
    lapse.sensor < board.size and lapse.is_true_of(board[lapse.sensor])
  }

  claim every i in 1..result.size { result[i - 1].weeks.first <= result[i].weeks.first }

  var found = List<Lapse>()
  for sensor, row in board {
    invariant every lapse in found { lapse.sensor < sensor }

    found.append(lapses_of(sensor, row))
  }

  found.sorted_by(lapse => lapse.weeks.first)
}

fn lapses_of(sensor: Size, row: [SensorWeek]) -> List<Lapse> {
  claim every week in 0..row.size {
    if row[week].shade == :untrusted and row[week].placement is :at(_) {
      any lapse in result { lapse.has(sensor, week) }
    }
  }

  claim are_apart(result)
  claim every lapse in result { lapse.sensor == sensor and lapse.is_true_of(row) }

  spans = calendar.runs(row.map(it => (it.placement, it.shade, it.verdict)))
  var found = List<Lapse>()
  for at, weeks in spans {
    invariant every lapse in found {
      every later in at..spans.size { lapse.weeks.last < spans[later].first }
    }

    invariant every done in spans[..at] {
      if row[done.first].shade == :untrusted and row[done.first].placement is :at(_) {
        any lapse in found { lapse.weeks == done }
      }
    }

    if row[weeks.first].shade == :untrusted and row[weeks.first].placement is :at(site) {
      found.push(Lapse { sensor, site, weeks })
    }
  }

  found
}

// The sensor has data from a site, and no chain vouches for it.
pub spec fn is_untrusted_reading(traced: Traced, sensor: Int, week: Int) -> Bool {
  traced.plan.measured_site(sensor, week) is not none and traced.chains[week][sensor] is none
}

pub fn weeks_drawn_as(board: Board, shade: Shade) -> Int {
  board.sum(row => row.count(entry => entry.shade == shade))
}
