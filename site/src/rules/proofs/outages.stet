// What the two marks do to chains. This is worded from the plan's own fields, so that it shares no
// definition of a comparison with the code.
import ../chains { Link, vouches_for }
import ../coverage { Traced }
import ../plan { Plan }
import ../verdicts

// Each sensor in each comparison was at that site with data, and the monitor wasn't down.
spec fn is_clear_of_outages(plan: Plan, links: [Link]) -> Bool {
  plan.sensors[links[0].sensor].weeks[links[0].week] is :at(monitor)
    and not plan.sites[monitor].down_weeks.has(links[0].week)
    and every i in 1..links.size {
      plan.sensors[links[i - 1].sensor].weeks[links[i].week] is :at(_)
        and plan.sensors[links[i].sensor].weeks[links[i].week] is :at(_)
    }
}

// No chain that the page shows, trusted or not, rests on a comparison that never happened.
pub proof fn no_chain_rests_on_an_outage(traced: Traced, sensor: Size, week: Size) {
  require sensor < traced.plan.sensors.size and week < traced.plan.week_count()
  claim if verdicts.judge(traced)[sensor][week].verdict.chain() is some(chain) {
    is_clear_of_outages(traced.plan, chain.links)
  }
}

// The two plans have the same limits and kinds of site, and every sensor goes to the same places.
spec fn differ_only_in_marks(one: Plan, other: Plan) -> Bool {
  one.settings == other.settings
    and one.sensors.size == other.sensors.size
    and one.sites.size == other.sites.size
    and (every site in 0..one.sites.size { one.sites[site].kind == other.sites[site].kind })
    and every sensor: Int {
      every week: Int { one.site_of(sensor, week) == other.site_of(sensor, week) }
    }
}

// A chain that's good without the marks, and that none of them touches, still covers its week.
pub proof fn other_chains_still_count(
  unmarked: Plan,
  marked: Traced,
  links: [Link],
  sensor: Size,
  week: Size,
  site: Size,
) {
  require differ_only_in_marks(unmarked, marked.plan) and week < unmarked.week_count()
  require vouches_for(unmarked, links, sensor, week) and is_clear_of_outages(marked.plan, links)
  require marked.plan.sensors[sensor].weeks[week] == :at(site)
  claim marked.cover(site, week) == :covered

  prove every i in 1..links.size {
    marked.plan.are_compared(links[i - 1].sensor, links[i].sensor, links[i].week)
  } by {
    is_still_compared(unmarked, marked.plan, links[i - 1].sensor, links[i].sensor, links[i].week)
  }

  prove vouches_for(marked.plan, links, sensor, week)
}

proof fn is_still_compared(unmarked: Plan, marked: Plan, one: Size, other: Size, week: Size) {
  require differ_only_in_marks(unmarked, marked) and unmarked.are_compared(one, other, week)
  require marked.sensors[one].weeks[week] is :at(_) and marked.sensors[other].weeks[week] is :at(_)
  claim marked.are_compared(one, other, week)
}
