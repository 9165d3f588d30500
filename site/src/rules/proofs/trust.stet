// That sensors never vouch for each other in a circle.
part of trust

// A sensor that's in another's chain always has a strictly better chain of its own. So in any one
// week, no sensors are in each other's chains, as a pair or round a longer circle.
pub proof fn trust_flows_one_way(
  plan: Plan,
  week: Size,
  chains: [Chain?],
  sensor: Size,
  chain: Chain,
  at: Size,
) {
  require is_traced(plan, chains, week) and sensor < chains.size and chains[sensor] == chain
  require at < chain.links.size - 1
  claim chains[chain.links[at].sensor] is some(helper) and not is_as_good(chain.links, helper.links)

  prove vouches_for(plan, chain.links[..at + 1], chain.links[at].sensor, week)
}

// The waves are exact up to `week`, and each one's position is its age.
spec fn are_current(plan: Plan, waves: [Wave], week: Int) -> Bool {
  every age in 0..waves.size {
    waves[age].start == week - age
      and waves[age].is_sound(plan, week)
      and waves[age].is_complete(plan, week)
  }
}
