// Sending, clearing and marking the weeks that are selected on the board.
import ./calendar { Span }
import ./plan { Placement, Plan, Refusal, weeks_in_year }

// Some sensors that are next to each other, with both ends included, for some weeks.
pub data Range { first_sensor: Size, last_sensor: Size, weeks: Span }

pub fn Range.has(self, sensor: Int, week: Int) -> Bool {
  @first_sensor <= sensor <= @last_sensor and @weeks.has(week)
}

// To clear a week is to send it to :unplanned.
pub type Change = send(Placement) | mark_no_data | remove_no_data

pub fn changed(placement: Placement, change: Change) -> Placement {
  match (change, placement) {
    (:send(destination), _) => destination
    (:mark_no_data, :at(site)) => :no_data(site)
    (:remove_no_data, :no_data(site)) => :at(site)
    else => placement
  }
}

pub fn apply(edit plan: Plan, range: Range, change: Change) {
  require range.last_sensor < plan.sensors.size and range.weeks.last < plan.week_count()

  // If any of its weeks is recorded, none changes.
  claim fails == (range.weeks.first < old plan.recorded_weeks)
  claim if fails { plan == old plan }

  // Otherwise each week in the range gets the change, and nothing else does.
  claim fails or is_applied_before(old plan, plan, range, change, range.last_sensor + 1, 0)

  // Setting or removing a mark moves no sensor.
  claim change is :send(_) or every sensor in 0..plan.sensors.size {
    every week in 0..weeks_in_year {
      plan.site_of(sensor, week) == (old plan).site_of(sensor, week)
    }
  }

  if plan.is_recorded(range.weeks.first) { fail Refusal.week(range.weeks.first) }
  for sensor in range.first_sensor..=range.last_sensor {
    for week in range.weeks.first..=range.weeks.last {
      invariant is_applied_before(old plan, plan, range, change, sensor, week)

      plan.place(sensor, week, changed(plan.sensors[sensor].weeks[week], change))
    }
  }
}

spec fn is_applied_before(
  before: Plan,
  after: Plan,
  range: Range,
  change: Change,
  next_sensor: Int,
  next_week: Int,
) -> Bool {
  after.has_setup_of(before) and every sensor in 0..before.sensors.size {
    every week in 0..weeks_in_year {
      was = before.sensors[sensor].weeks[week]
      is_done = sensor < next_sensor or (sensor == next_sensor and week < next_week)
      after.sensors[sensor].weeks[week]
        == if is_done and range.has(sensor, week) { changed(was, change) } else { was }
    }
  }
}
