// Why every reading that the planner adds is trusted.
part of planner

spec fn Round.is_free(self, sensor: Int) -> Bool {
  @plan.sensors[sensor].weeks[@week] == :unplanned
}

spec fn Round.is_open(self, site: Size) -> Bool { site < @plan.sites.size and not @is_down(site) }

// The site is a working monitor, or will have a trusted sensor with a link to spare.
spec fn Round.offers_check(self, site: Size) -> Bool {
  @is_open(site)
    and (@plan.sites[site].kind == :monitor
      or any other in 0..@chosen.size { @can_vouch(other, site) })
}

spec fn Round.can_vouch(self, sensor: Int, site: Size) -> Bool {
  @chosen[sensor] == site
    and @chains[sensor] is some(chain)
    and chain.links.size < @plan.settings.max_links
}

spec fn Round.is_safe(self, sensor: Int, site: Size) -> Bool {
  (@chains[sensor] is not none and @is_open(site)) or @offers_check(site)
}

// A sensor that's been given a site is trusted already or is checked there, and the others are
// where the plan has them.
spec fn Round.is_sound(self) -> Bool {
  @week < @plan.settings.week_count
    and trust.is_traced(@plan, @chains, @week)
    and @chosen.size == @chains.size
    and every sensor in 0..@chosen.size {
      if @is_free(sensor) {
        if @chosen[sensor] is some(site) { @is_safe(sensor, site) }
      } else {
        @chosen[sensor] == @plan.measured_site(sensor, @week)
      }
    }
}

spec fn Round.follows(self, earlier: Round) -> Bool {
  @plan == earlier.plan and @week == earlier.week and @chains == earlier.chains and @is_sound()
}

// This is the round's plan, with the choices for the first `count` sensors written in.
spec fn Round.is_booked(self, plan: Plan, count: Int) -> Bool {
  plan.has_setup_of(@plan) and every sensor in 0..plan.sensors.size {
    every week in 0..weeks_in_year {
      plan.sensors[sensor].weeks[week]
        == if sensor < count
            and week == @week
            and @is_free(sensor)
            and @chosen[sensor] is some(site) {
              :at(site)
            } else {
              @plan.sensors[sensor].weeks[week]
            }
    }
  }
}

// A chain only runs through weeks that are decided.
proof fn chain_is_kept(before: Plan, after: Plan, links: [Link], sensor: Int, week: Int) {
  require keeps_decisions(before, after) and vouches_for(before, links, sensor, week)
  claim vouches_for(after, links, sensor, week) and is_trusted(after, sensor, week)
}

proof fn decisions_keep_trust(before: Plan, after: Plan) {
  require keeps_decisions(before, after)
  claim keeps_trust(before, after)

  prove every sensor in 0..before.sensors.size {
    every week in 0..weeks_in_year {
      every links: [Link] {
        if vouches_for(before, links, sensor, week) { is_trusted(after, sensor, week) }
      }
    }
  } by {
    chain_is_kept(before, after, links, sensor, week)
  }
}

proof fn trust_is_passed_on(plan: Plan, links: [Link], from: Size, to: Size, week: Size) {
  require vouches_for(plan, links, from, week) and links.size < plan.settings.max_links
  require plan.are_compared(from, to, week)
  claim is_trusted(plan, to, week)

  // If `from` is only being checked this week, whatever checks it checks `to` as well.
  earlier = if links[links.size - 1].week < week { links } else { links[..links.size - 1] }
  prove vouches_for(plan, earlier + [Link { sensor: to, week }], to, week)
}

proof fn choice_is_trusted(round: Round, booked: Plan, sensor: Size, site: Size) {
  require round.is_sound() and keeps_decisions(round.plan, booked)
  require every other in 0..round.chosen.size {
    booked.measured_site(other, round.week) == round.chosen[other]
  }

  require sensor < round.chosen.size
    and round.chosen[sensor] == site
    and round.is_safe(sensor, site)
  claim is_trusted(booked, sensor, round.week)

  week = round.week
  if round.chains[sensor] is some(own) {
    chain_is_kept(round.plan, booked, own.links, sensor, week)
  } else if booked.is_checked(sensor, week) {
    prove vouches_for(booked, [Link { sensor, week }], sensor, week)
  } else {
    prove every other in 0..round.chosen.size {
      if round.can_vouch(other, site) { is_trusted(booked, sensor, week) }
    } by {
      if round.chains[other] is some(offered) {
        trust_is_passed_on(booked, offered.links, other, sensor, week)
      }
    }
  }
}

proof fn booking_is_safe(start: Plan, round: Round, booked: Plan) {
  require keeps_decisions(start, round.plan) and adds_only_trusted(start, round.plan)
  require round.is_sound() and round.is_booked(booked, round.chosen.size)
  claim keeps_decisions(start, booked) and adds_only_trusted(start, booked)

  decisions_keep_trust(round.plan, booked)

  prove every sensor in 0..round.chosen.size {
    if round.is_free(sensor) and round.chosen[sensor] is not none {
      is_trusted(booked, sensor, round.week)
    }
  } by {
    if round.chosen[sensor] is some(site) { choice_is_trusted(round, booked, sensor, site) }
  }
}
