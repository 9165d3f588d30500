// Why a wave misses no chain, and has no circle.
part of waves

// Any chain was either there last week, or is one link longer than one that was.
proof fn misses_no_chain(wave: Wave, next: Wave, plan: Plan, week: Size) {
  require wave.start < week and wave.is_sound(plan, week - 1) and wave.is_complete(plan, week - 1)
  require next.start == wave.start and next.chains.size == wave.chains.size
  require every sensor in 0..next.chains.size {
    next.chains[sensor] == wave.shortest_to(plan, sensor, week)
  }

  claim next.is_complete(plan, week)

  prove every links: [Link] {
    if has_happened(plan, links, week) and links[0].week == wave.start {
      is_within(next.chains[links[links.size - 1].sensor], links.size)
    }
  } by {
    last = links.size - 1
    has_reached(wave, plan, week - 1, links, if links[last].week < week { last } else { last - 1 })
  }
}

// A sensor that's already in a chain would have one of its own that's no longer.
proof fn makes_no_circle(wave: Wave, plan: Plan, week: Int, links: [Link], sensor: Size) {
  require wave.chains.size == plan.sensors.size and wave.is_complete(plan, week)
  require has_happened(plan, links, week) and links[0].week == wave.start
  require sensor < wave.chains.size and not is_within(wave.chains[sensor], links.size)
  claim every at in 0..links.size { links[at].sensor != sensor }

  prove every at in 0..links.size { links[at].sensor != sensor } by {
    has_reached(wave, plan, week, links, at)
  }
}

// The first links of a chain are a chain too, so the wave has reached each sensor along the way.
proof fn has_reached(wave: Wave, plan: Plan, week: Int, links: [Link], at: Int) {
  require wave.chains.size == plan.sensors.size and wave.is_complete(plan, week)
  require has_happened(plan, links, week + 1) and links[0].week == wave.start
  require 0 <= at < links.size and links[at].week <= week
  claim is_within(wave.chains[links[at].sensor], at + 1)

  prove has_happened(plan, links[..at + 1], week)
}
