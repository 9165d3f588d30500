// Why a wave misses no chain, and has no circle.
part of waves

// The first links of a chain are a chain too, so the wave has reached each sensor along the way.
proof fn has_reached(wave: Wave, plan: Plan, week: Int, links: [Link], at: Int) {
  require wave.chains.size == plan.sensors.size and wave.is_complete(plan, week)
  require has_happened(plan, links, week + 1) and links[0].week == wave.start
  require 0 <= at < links.size and links[at].week <= week
  claim is_within(wave.chains[links[at].sensor], at + 1)

  prove has_happened(plan, links[..at + 1], week)
}
