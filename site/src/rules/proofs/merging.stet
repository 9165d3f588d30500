// What it means to merge one site into another, and what follows from that. The merge itself is
// `Plan.merge_site` in plan.stet, which is proved to follow it.
import ../chains { Link, vouches_for }
import ../coverage { Traced }
import ../plan { Plan, weeks_in_year }
import ../verdicts { is_untrusted_reading }

// Where the visits to a site end up. The sites after the one that's removed all move up a place.
spec fn successor(site: Int, removed: Int, kept: Int) -> Int {
  stays = if site == removed { kept } else { site }
  if stays > removed { stays - 1 } else { stays }
}

// Every other site is as it was, except that `kept` is also down whenever `removed` was.
spec fn has_merged_sites(before: Plan, after: Plan, removed: Size, kept: Size) -> Bool {
  after.sites.size == before.sites.size - 1 and every site in 0..before.sites.size {
    (was, now) = (before.sites[site], after.sites[successor(site, removed, kept)])
    if site == kept {
      now.name == was.name
        and now.kind == was.kind
        and now.spot == was.spot
        and every week in 0..weeks_in_year {
          now.is_down(week) == (was.is_down(week) or before.sites[removed].is_down(week))
        }
    } else {
      site == removed or now == was
    }
  }
}

// This covers the whole year, and so the weeks that are cut off the campaign's end.
spec fn has_merged_visits(before: Plan, after: Plan, removed: Size, kept: Size) -> Bool {
  after.sensors.size == before.sensors.size and every sensor in 0..before.sensors.size {
    every week in 0..weeks_in_year {
      now = after.sensors[sensor].weeks[week]
      match before.sensors[sensor].weeks[week] {
        :at(was) => now is :at(site) and site == successor(was, removed, kept)
        :no_data(was) => now is :no_data(site) and site == successor(was, removed, kept)
        office => now == office
      }
    }
  }
}

pub spec fn is_merge(before: Plan, after: Plan, removed: Size, kept: Size) -> Bool {
  removed < before.sites.size
    and kept < before.sites.size
    and removed != kept
    and before.sites[removed].kind == before.sites[kept].kind
    and after.settings == before.settings
    and after.recorded_weeks == before.recorded_weeks
    and has_merged_sites(before, after, removed, kept)
    and has_merged_visits(before, after, removed, kept)
}

// A merge loses no visit, and changes none to a third site. This goes by the sites themselves, and
// not by their positions.
pub proof fn loses_no_visit(
  before: Plan,
  after: Plan,
  removed: Size,
  kept: Size,
  sensor: Size,
  week: Size,
) {
  require is_merge(before, after, removed, kept)
  require sensor < before.sensors.size and week < weeks_in_year

  spec was = before.sensors[sensor].weeks[week].site()
  spec now = after.sensors[sensor].weeks[week].site()
  claim (was is none) == (now is none)
  claim if was is some(from) and now is some(to) {
    if from == removed or from == kept {
      after.sites[to].name == before.sites[kept].name
    } else {
      after.sites[to] == before.sites[from]
    }
  }
}

// Merging two neighborhoods costs no reading its trust.
pub proof fn costs_no_trust(
  before: Traced,
  after: Traced,
  removed: Size,
  kept: Size,
  sensor: Size,
  week: Size,
) {
  require is_merge(before.plan, after.plan, removed, kept)
  require before.plan.sites[kept].kind == :neighborhood
  require sensor < before.plan.sensors.size and week < before.plan.week_count()
  claim if before.chains[week][sensor] is not none { after.chains[week][sensor] is not none }
  claim if is_untrusted_reading(after, sensor, week) { is_untrusted_reading(before, sensor, week) }

  if before.chains[week][sensor] is some(chain) {
    chain_survives(before.plan, after.plan, removed, kept, chain.links, sensor, week)
  }
}

proof fn chain_survives(
  before: Plan,
  after: Plan,
  removed: Size,
  kept: Size,
  links: [Link],
  sensor: Size,
  week: Size,
) {
  require is_merge(before, after, removed, kept) and before.sites[kept].kind == :neighborhood
  require vouches_for(before, links, sensor, week)
  claim vouches_for(after, links, sensor, week)
}
