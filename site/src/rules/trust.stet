// Finds each sensor's best chain of comparisons, week by week.
import ./chains {
  Chain, Link, has_no_circle, has_no_recent_chain, is_as_good, is_recent, vouches_for,
}
import ./plan { Plan }
import ./waves { Wave }

part proofs/trust

// There's an entry for each sensor, which is none if it can't be trusted that week.
pub type WeekOfTrust = List<Chain?>

// The sensor has a chain exactly when some chain vouches for it, and then it has the best one.
pub spec fn is_best(plan: Plan, found: Chain?, sensor: Int, week: Int) -> Bool {
  (if found is some(chain) {
    vouches_for(plan, chain.links, sensor, week) and has_no_circle(chain.links)
  })
    and every links: [Link] {
      if vouches_for(plan, links, sensor, week) {
        found is some(chain) and is_as_good(chain.links, links)
      }
    }
}

pub spec fn is_traced(plan: Plan, chains: [Chain?], week: Int) -> Bool {
  chains.size == plan.sensors.size
    and every sensor in 0..chains.size { is_best(plan, chains[sensor], sensor, week) }
}

// Traces every week of the campaign.
pub fn trace_campaign(plan: Plan) -> List<WeekOfTrust> {
  claim result.size == plan.week_count()
  claim every week in 0..result.size { is_traced(plan, result[week], week) }

  var weeks = List<WeekOfTrust>(), waves = List<Wave>()
  for week in 0..plan.week_count() {
    // There's a wave for each week that was within the allowed age of last week.
    invariant waves.size == min(week, plan.settings.max_age + 1)
      and are_current(plan, waves, week - 1)

    waves = advance(plan, waves, week)
    weeks.push(best_chains(plan, waves, week))
  }

  weeks
}

// Traces just one week, which only needs the weeks that are within the allowed age of it.
pub fn trace_week(plan: Plan, week: Size) -> WeekOfTrust {
  claim is_traced(plan, result, week)

  first = max(0, week - plan.settings.max_age)
  var waves = List<Wave>()
  for next in first..week + 1 { waves = advance(plan, waves, next) }

  best_chains(plan, waves, week)
}

// Each sensor has a chain exactly when one of any length is within the allowed age.
pub spec fn are_recent(plan: Plan, chains: [Chain?], week: Int) -> Bool {
  chains.size == plan.sensors.size
    and every sensor in 0..chains.size { is_recent_if_any(plan, chains[sensor], sensor, week) }
}

spec fn is_recent_if_any(plan: Plan, found: Chain?, sensor: Int, week: Int) -> Bool {
  match found {
    some(chain) => is_recent(plan, chain.links, sensor, week)
    none => has_no_recent_chain(plan, sensor, week)
  }
}

// Traces every week as if any number of links were allowed, to explain those that aren't trusted.
pub fn trace_any_length(plan: Plan) -> List<List<Chain?>> {
  claim result.size == plan.week_count()
  claim every week in 0..result.size { are_recent(plan, result[week], week) }

  var weeks = List<List<Chain?>>(), waves = List<Wave>()
  for week in 0..plan.week_count() {
    invariant waves.size == min(week, plan.settings.max_age + 1)
      and are_current(plan, waves, week - 1)

    waves = advance(plan, waves, week)
    weeks.push(List.filled_by(plan.sensors.size, sensor => newest_chain(plan, waves, sensor, week)))
  }

  weeks
}

// Starts this week's wave, and spreads those of last week's that aren't too old.
fn advance(plan: Plan, waves: [Wave], week: Size) -> List<Wave> {
  proved require are_current(plan, waves, week - 1)
  claim result.size == min(waves.size, plan.settings.max_age) + 1
    and are_current(plan, result, week)

  var next: List<Wave> = [Wave(plan, week)]
  for age in 0..min(waves.size, plan.settings.max_age) { next.push(waves[age].spread(plan, week)) }

  next
}

fn best_chains(plan: Plan, waves: [Wave], week: Size) -> WeekOfTrust {
  proved require waves.size == min(week, plan.settings.max_age) + 1
    and are_current(plan, waves, week)
  claim is_traced(plan, result, week)

  List.filled_by(plan.sensors.size, sensor => best_chain(plan, waves, sensor, week))
}

fn best_chain(plan: Plan, waves: [Wave], sensor: Size, week: Size) -> Chain? {
  proved require waves.size == min(week, plan.settings.max_age) + 1
    and are_current(plan, waves, week)
  proved require sensor < plan.sensors.size
  claim is_best(plan, result, sensor, week)

  for wave in waves {
    if wave.chains[sensor] is some(chain) and chain.links.size <= plan.settings.max_links {
      return chain
    }
  }

  none
}

fn newest_chain(plan: Plan, waves: [Wave], sensor: Size, week: Size) -> Chain? {
  proved require waves.size == min(week, plan.settings.max_age) + 1
    and are_current(plan, waves, week)
  proved require sensor < plan.sensors.size
  claim is_recent_if_any(plan, result, sensor, week)

  for wave in waves {
    if wave.chains[sensor] is some(chain) { return chain }
  }

  none
}
