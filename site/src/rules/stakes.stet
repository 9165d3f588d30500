// What it would cost if a sensor didn't turn up for one of its visits.
import ./chains { vouches_for }
import ./coverage { Traced }
import ./plan { Plan, weeks_in_year }

part proofs/stakes

fn without_visit(plan: Plan, sensor: Size, week: Size) -> Plan {
  require sensor < plan.sensors.size and plan.recorded_weeks <= week < plan.week_count()

  var missed = plan
  missed.place(sensor, week, :unplanned)
  missed
}

spec fn is_lost(planned: Traced, missed: Traced, site: Int, week: Int) -> Bool {
  0 <= site < planned.plan.sites.size
    and 0 <= week < min(planned.plan.week_count(), missed.plan.week_count())
    and planned.plan.sites[site].kind == :neighborhood
    and planned.cover(site, week) == :covered
    and missed.cover(site, week) != :covered
}

spec fn lost_at(planned: Traced, missed: Traced, site: Int) -> Int {
  range_list(0, planned.plan.week_count()).count(week => is_lost(planned, missed, site, week))
}

spec fn lost_in_all(planned: Traced, missed: Traced) -> Int {
  range_list(0, planned.plan.sites.size).sum(site => lost_at(planned, missed, site))
}

data SiteWeek { site: Size, week: Size }

fn lost_weeks(planned: Traced, missed: Traced) -> List<SiteWeek> {
  require missed.plan.week_count() == planned.plan.week_count()
  claim every it in result { is_lost(planned, missed, it.site, it.week) }
  claim every site in 0..planned.plan.sites.size {
    every week in 0..planned.plan.week_count() {
      if is_lost(planned, missed, site, week) { result.has(SiteWeek { site, week }) }
    }
  }

  claim result.size == lost_in_all(planned, missed)

  var lost = List<SiteWeek>()
  for site, place in planned.plan.sites {
    invariant lost.size == range_list(0, site).sum(done => lost_at(planned, missed, done))

    if place.kind == :monitor { continue }
    spec earlier = lost.size
    for week in 0..planned.plan.week_count() {
      invariant lost.size
        == earlier + range_list(0, week).count(done => is_lost(planned, missed, site, done))

      if planned.cover(site, week) == :covered and missed.cover(site, week) != :covered {
        lost.push(SiteWeek { site, week })
      }
    }
  }

  lost
}

// How many covered weeks would be lost. Any reading may have its own week at stake, so it's none
// unless some other week rests on the visit. A recorded visit can no longer be missed.
pub fn weeks_at_stake(traced: Traced, sensor: Size, week: Size) -> Int? {
  require sensor < traced.plan.sensors.size and week < traced.plan.week_count()

  claim if week < traced.plan.recorded_weeks { result is none }
  claim week < traced.plan.recorded_weeks
    or (result is none) == every site in 0..traced.plan.sites.size {
      every w in 0..traced.plan.week_count() {
        if is_lost(traced, Traced(without_visit(traced.plan, sensor, week)), site, w) {
          w == week and traced.plan.site_of(sensor, week) == site
        }
      }
    }

  claim if result is some(count) {
    count == lost_in_all(traced, Traced(without_visit(traced.plan, sensor, week)))
  }

  if traced.plan.is_recorded(week) { return none }
  lost = lost_weeks(traced, Traced(without_visit(traced.plan, sensor, week)))
  own_site = traced.plan.site_of(sensor, week)
  if lost.any(it => it.week != week or own_site != it.site) { lost.size } else { none }
}
