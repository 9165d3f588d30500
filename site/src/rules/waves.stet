// A wave is the trust that spreads from one week's checks at the monitors, as sensors meet in the
// weeks after. All of its chains are equally old, so each sensor only keeps its shortest.
import ./chains { Chain, Link, has_happened, has_no_circle }
import ./plan { Plan }

part proofs/waves

// There's an entry for each sensor, which is none until the wave reaches it.
pub data Wave { start: Size, chains: List<Chain?> }

// Every chain in the wave is real.
pub spec fn Wave.is_sound(self, plan: Plan, week: Int) -> Bool {
  @chains.size == plan.sensors.size and every sensor in 0..@chains.size {
    if @chains[sensor] is some(chain) { is_chain_to(plan, chain.links, sensor, @start, week) }
  }
}

spec fn is_chain_to(plan: Plan, links: [Link], sensor: Int, start: Int, week: Int) -> Bool {
  has_happened(plan, links, week)
    and has_no_circle(links)
    and links[0].week == start
    and links[links.size - 1].sensor == sensor
}

// For every real chain from its first week, the wave has one that's no longer.
pub spec fn Wave.is_complete(self, plan: Plan, week: Int) -> Bool {
  every links: [Link] {
    if has_happened(plan, links, week) and links[0].week == @start {
      is_within(@chains[links[links.size - 1].sensor], links.size)
    }
  }
}

pub spec fn is_within(chain: Chain?, link_count: Int) -> Bool {
  chain is some(found) and found.links.size <= link_count
}

pub fn Wave.new(plan: Plan, week: Size) -> Wave {
  claim result.start == week and result.is_sound(plan, week) and result.is_complete(plan, week)

  Wave {
    start: week,
    chains: List.filled_by(plan.sensors.size, it => direct_check(plan, it, week)),
  }
}

fn direct_check(plan: Plan, sensor: Size, week: Size) -> Chain? {
  if plan.is_checked(sensor, week) { Chain { links: [Link { sensor, week }] } } else { none }
}

// Takes last week's wave to `week`.
pub fn Wave.spread(self, plan: Plan, week: Size) -> Wave {
  proved require @start < week and @is_sound(plan, week - 1) and @is_complete(plan, week - 1)
  claim result.start == @start and result.is_sound(plan, week) and result.is_complete(plan, week)

  chains = List.filled_by(@chains.size, sensor => @shortest_to(plan, sensor, week))
  next = Wave { start: @start, chains }
  proof misses_no_chain(self, next, plan, week)
  next
}

// A sensor keeps its chain, unless one that it's beside this week gives it a shorter one.
fn Wave.shortest_to(self, plan: Plan, sensor: Size, week: Size) -> Chain? {
  proved require sensor < @chains.size
    and @is_sound(plan, week - 1)
    and @is_complete(plan, week - 1)
  claim if result is some(chain) { is_chain_to(plan, chain.links, sensor, @start, week) }
  claim if @chains[sensor] is some(own) { is_within(result, own.links.size) }
  claim every other in 0..@chains.size {
    if @chains[other] is some(offered) and plan.are_compared(other, sensor, week) {
      is_within(result, offered.links.size + 1)
    }
  }

  var shortest = @chains[sensor]
  for other in 0..@chains.size {
    offered = @chains[other] else continue
    if shortest is some(known) and known.links.size <= offered.links.size + 1 { continue }
    if not plan.are_compared(other, sensor, week) { continue }

    proof makes_no_circle(self, plan, week - 1, offered.links, sensor)
    shortest = Chain { links: offered.links + [Link { sensor, week }] }
  }

  shortest
}
