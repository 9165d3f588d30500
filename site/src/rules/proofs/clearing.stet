// What clearing the untrusted readings does to coverage.
part of clearing

// Clearing loses no covered week, and leaves no untrusted reading outside the record.
pub proof fn clearing_loses_nothing(traced: Traced, site: Size, sensor: Size, week: Size) {
  require week < traced.plan.week_count()

  spec after = Traced(without_lapses(traced))
  claim (after.cover(site, week) == :covered) == (traced.cover(site, week) == :covered)
  claim is_untrusted_reading(after, sensor, week)
    == (week < traced.plan.recorded_weeks and is_untrusted_reading(traced, sensor, week))

  prove every other in 0..traced.plan.sensors.size {
    if traced.chains[week][other] is some(chain) {
      vouches_for(after.plan, chain.links, other, week)
    }
  } by {
    if traced.chains[week][other] is some(found) {
      chain_survives(traced, after.plan, found.links, other, week)
    }
  }

  // Clearing makes no new chain either.
  prove every other in 0..traced.plan.sensors.size {
    if after.chains[week][other] is some(chain) {
      vouches_for(traced.plan, chain.links, other, week)
    }
  } by {
    if after.chains[week][other] is some(found) {
      chain_was_there(traced, after.plan, found.links, other, week)
    }
  }
}

proof fn chain_was_there(traced: Traced, cleared: Plan, links: [Link], sensor: Int, week: Int) {
  require is_cleared(cleared, traced) and vouches_for(cleared, links, sensor, week)
  claim vouches_for(traced.plan, links, sensor, week)
}

// No good chain runs through an untrusted week, since the first links of a good chain vouch for
// both sensors in each of its comparisons.
proof fn chain_survives(traced: Traced, cleared: Plan, links: [Link], sensor: Int, week: Int) {
  require is_cleared(cleared, traced) and vouches_for(traced.plan, links, sensor, week)
  claim vouches_for(cleared, links, sensor, week)

  prove every i in 0..links.size {
    cleared.measured_site(links[i].sensor, links[i].week)
      == traced.plan.measured_site(links[i].sensor, links[i].week)
  } by {
    stays_put(traced, cleared, links[..i + 1], links[i].sensor, links[i].week)
  }

  prove every i in 1..links.size {
    cleared.measured_site(links[i - 1].sensor, links[i].week)
      == traced.plan.measured_site(links[i - 1].sensor, links[i].week)
  } by {
    stays_put(traced, cleared, links[..i], links[i - 1].sensor, links[i].week)
  }
}

proof fn stays_put(traced: Traced, cleared: Plan, links: [Link], sensor: Size, week: Size) {
  require is_cleared(cleared, traced) and vouches_for(traced.plan, links, sensor, week)
  claim cleared.measured_site(sensor, week) == traced.plan.measured_site(sensor, week)
}

spec fn is_cleared_before(plan: Plan, traced: Traced, next_sensor: Int, next_week: Int) -> Bool {
  plan.has_setup_of(traced.plan) and every sensor in 0..plan.sensors.size {
    every week in 0..weeks_in_year {
      if sensor < next_sensor or (sensor == next_sensor and week < next_week) {
        is_cleared_at(plan, traced, sensor, week)
      } else {
        plan.sensors[sensor].weeks[week] == traced.plan.sensors[sensor].weeks[week]
      }
    }
  }
}
