// What it would cost if a sensor didn't turn up for one of its visits.
import ./coverage { Traced }
import ./plan { Plan, weeks_in_year }

fn without_visit(plan: Plan, sensor: Size, week: Size) -> Plan {
  var missed = plan
  missed.place(sensor, week, :unplanned)
  missed
}

spec fn is_lost(planned: Traced, missed: Traced, site: Size, week: Size) -> Bool {
  planned.plan.sites[site].kind == :neighborhood
    and planned.cover(site, week) == :covered
    and missed.cover(site, week) != :covered
}

// How many covered weeks would be lost. Any reading may have its own week at stake, so it's none
// unless some other week rests on the visit.
pub fn weeks_at_stake(traced: Traced, sensor: Size, week: Size) -> Int? {
  require sensor < traced.plan.sensors.size and week < traced.plan.week_count()

  spec after = Traced(without_visit(traced.plan, sensor, week))
  claim (result is none) == every site in 0..traced.plan.sites.size {
    every w in 0..traced.plan.week_count() {
      if is_lost(traced, after, site, w) { w == week and traced.plan.site_of(sensor, week) == site }
    }
  }

  claim if result is some(count) {
    count == range_list(0, traced.plan.sites.size).sum(
      site => range_list(0, traced.plan.week_count()).count(w => is_lost(traced, after, site, w))
    )
  }

  missed = Traced(without_visit(traced.plan, sensor, week))
  lost = coverage.covered_weeks(traced.reports()) - coverage.covered_weeks(missed.reports())
  if lost > 1 { lost } else { none }
}

// A visit with no warning can be missed, wherever the sensor spends that week instead, and every
// other covered week is still covered.
pub proof fn is_safe_to_miss(
  traced: Traced,
  sensor: Size,
  week: Size,
  actual: Traced,
  site: Size,
  other_week: Size,
) {
  require sensor < traced.plan.sensors.size and week < traced.plan.week_count()
  require weeks_at_stake(traced, sensor, week) is none
  require actual.plan.has_setup_of(traced.plan) and every s in 0..traced.plan.sensors.size {
    every w in 0..weeks_in_year {
      (s == sensor and w == week)
        or actual.plan.sensors[s].weeks[w] == traced.plan.sensors[s].weeks[w]
    }
  }

  require site < traced.plan.sites.size and other_week < traced.plan.week_count()
  claim if is_lost(traced, actual, site, other_week) {
    other_week == week and traced.plan.site_of(sensor, week) == site
  }
}
