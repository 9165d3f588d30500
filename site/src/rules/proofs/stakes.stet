// That a visit with no warning is safe to miss.
part of stakes

// A planned visit with no warning can be missed, wherever the sensor spends that week instead, and
// every other covered week is still covered.
pub proof fn is_safe_to_miss(
  traced: Traced,
  sensor: Size,
  week: Size,
  actual: Traced,
  site: Size,
  other_week: Size,
) {
  require sensor < traced.plan.sensors.size
    and traced.plan.recorded_weeks <= week < traced.plan.week_count()
  require weeks_at_stake(traced, sensor, week) is none
  require actual.plan.has_setup_of(traced.plan) and every s in 0..traced.plan.sensors.size {
    every w in 0..weeks_in_year {
      (s == sensor and w == week)
        or actual.plan.sensors[s].weeks[w] == traced.plan.sensors[s].weeks[w]
    }
  }

  require site < traced.plan.sites.size and other_week < traced.plan.week_count()
  claim if is_lost(traced, actual, site, other_week) {
    other_week == week and traced.plan.site_of(sensor, week) == site
  }

  // A chain that doesn't need the visit is still there, wherever the sensor went.
  spec missed = Traced(without_visit(traced.plan, sensor, week))
  prove every s: Int {
    every w: Int {
      if missed.plan.measured_site(s, w) is some(at) { actual.plan.measured_site(s, w) == at }
    }
  }

  prove every s: Int {
    every w: Int {
      if missed.plan.is_checked(s, w) { actual.plan.is_checked(s, w) }
    }
  }

  prove every s in 0..traced.plan.sensors.size {
    if missed.chains[other_week][s] is some(chain) {
      vouches_for(actual.plan, chain.links, s, other_week)
    }
  }

  prove if is_lost(traced, actual, site, other_week) { is_lost(traced, missed, site, other_week) }
}
