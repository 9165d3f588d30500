// Fills a plan's unplanned weeks. It's greedy, and takes one week at a time, so it may miss a
// better plan. What it proposes is judged by the same rules as a plan that's made by hand.
import ./calendar
import ./chains { Chain, Link, is_trusted, vouches_for }
import ./coverage { Report, Traced }
import ./plan { Plan, weeks_in_year }
import ./sites { Kind }
import ./trust

part proofs/planner

pub fn fill(edit plan: Plan) {
  // Whatever the coordinator has decided stays as it was.
  claim keeps_decisions(old plan, plan)

  // No reading loses its trust, and every one that's added is trusted.
  claim keeps_trust(old plan, plan)
  claim adds_only_trusted(old plan, plan)

  // Nobody is sent to a monitor that's down.
  claim avoids_outages(old plan, plan)

  var reports = Traced(plan).reports()
  for week in 0..plan.week_count() {
    // No later week can spoil a chain, since a chain only runs through weeks that are decided.
    invariant keeps_decisions(old plan, plan) and adds_only_trusted(old plan, plan)
    invariant avoids_outages(old plan, plan)

    var round = Round(plan, week, reports)
    round.choose_sites()
    round.record_covers(edit reports)
    round.book(edit plan)
    proof booking_is_safe(old plan, round, plan)
  }
}

spec fn keeps_decisions(before: Plan, after: Plan) -> Bool {
  after.has_setup_of(before) and every sensor in 0..before.sensors.size {
    every week in 0..weeks_in_year {
      before.sensors[sensor].weeks[week] == :unplanned
        or after.sensors[sensor].weeks[week] == before.sensors[sensor].weeks[week]
    }
  }
}

spec fn keeps_trust(before: Plan, after: Plan) -> Bool {
  every sensor in 0..before.sensors.size {
    every week in 0..weeks_in_year {
      if is_trusted(before, sensor, week) { is_trusted(after, sensor, week) }
    }
  }
}

spec fn adds_only_trusted(before: Plan, after: Plan) -> Bool {
  every sensor in 0..before.sensors.size {
    every week in 0..weeks_in_year {
      after.site_of(sensor, week) == before.site_of(sensor, week) or is_trusted(after, sensor, week)
    }
  }
}

spec fn avoids_outages(before: Plan, after: Plan) -> Bool {
  every sensor in 0..before.sensors.size {
    every week in 0..weeks_in_year {
      if after.site_of(sensor, week) is some(site) and before.site_of(sensor, week) is none {
        not after.sites[site].is_down(week)
      }
    }
  }
}

// One week, while its sites are being chosen.
type Round {
  plan: Plan,
  week: Size,
  chains: List<Chain?>,  // These are each sensor's chain, and the site that it measures.
  chosen: List<Size?>,
  is_short: List<Bool>,     // This says whether each site needs more weeks this season.
  has_monitor: List<Bool>,  // This says whether any monitor is working in each week.
}

fn Round.new(plan: Plan, week: Size, reports: [Report]) -> Round {
  proved require week < plan.week_count()
  claim result.plan == plan and result.week == week and result.is_sound()

  seasons = calendar.seasons(plan.settings)
  var is_short = List.filled(plan.sites.size, false)
  for report in reports {
    score = coverage.score(
      report.covers,
      seasons,
      seasons[week],
      plan.settings.season_goal,
      plan.recorded_weeks,
    )
    is_short[report.site] = score.is_missed()
  }

  chosen = List.filled_by(plan.sensors.size, sensor => plan.measured_site(sensor, week))
  has_monitor = List.filled_by(plan.week_count(), it => plan.sites.any(site => site.can_check(it)))
  Round { plan, week, chains: trust.trace_week(plan, week), chosen, is_short, has_monitor }
}

fn Round.choose_sites(edit self) {
  proved require @is_sound()
  claim @follows(old self)

  var due = List<Size>(), ready = List<Size>()
  for sensor in @turns() {
    invariant every it in ready {
      it < @chosen.size and @is_free(it) and @chains[it] is not none
    }

    if @plan.sensors[sensor].weeks[@week] != :unplanned { continue }
    if @is_due(sensor, due) { due.push(sensor) } else { ready.push(sensor) }
  }

  // Those that are partway through a visit finish it, before any other can take their sites.
  for sensor in ready { @choose(sensor, @unfinished_visit(sensor)) }

  for sensor in ready {
    if @chosen[sensor] is none { @choose(sensor, @next_neighborhood(sensor)) }
  }

  // These go last, since they may join one of the others.
  for sensor in due {
    invariant @follows(old self)

    @choose(sensor, @nearest_check(sensor))

    // With every monitor down, a chain that's still good shouldn't go to waste.
    if @chosen[sensor] is none and @chains[sensor] is not none {
      @choose(sensor, @next_neighborhood(sensor))
    }
  }
}

// The order in which sensors get their sites. One can only join another that has a site already, so
// with every monitor down, those with the best chains to pass on go first.
fn Round.turns(self) -> List<Size> {
  listed = List.filled_by(@chains.size, sensor => Size(sensor))
  if @has_monitor[@week] { return listed }

  listed.sorted_by(sensor => match @chains[sensor] {
    some(chain) => (chain.age(@week), Int(chain.links.size))
    none => (Int.max_value(), 0)
  })
}

// A choice is final, since another sensor may be sent to join this one.
fn Round.choose(edit self, sensor: Size, choice: Size?) {
  require sensor < @chosen.size and @chosen[sensor] is none
  proved require @is_sound() and @is_free(sensor)
  proved require if choice is some(site) { @is_safe(sensor, site) }
  claim @follows(old self)

  @chosen[sensor] = choice
}

fn Round.book(self, edit plan: Plan) {
  proved require @is_sound() and plan == @plan
  claim @is_booked(plan, @chosen.size)

  for sensor, choice in @chosen {
    if choice is some(site) and plan.sensors[sensor].weeks[@week] == :unplanned {
      plan.place(sensor, @week, :at(site))
    }
  }
}

fn Round.record_covers(self, edit reports: List<Report>) {
  for edit report in reports {
    if @is_covered(report.site) { report.covers[@week] = :covered }
  }
}

// Whether the sensor should spend this week being checked, given those that already will.
fn Round.is_due(self, sensor: Size, due: [Size]) -> Bool {
  chain = @chains[sensor] else return true
  expiry = chain.monitor_week() + @plan.settings.max_age + 1
  if expiry >= @plan.week_count() { return false }
  if @last_reading(sensor) >= expiry { return true }

  // If many would expire together, some go early, so that the city is never left without readings.
  expires_too = @chains.map(other => other?.monitor_week() == chain.monitor_week())
  waiting = expires_too.count(it => it) - due.count(other => expires_too[other])
  checks_a_week = @chains.size.ceil_div(@plan.settings.max_age + 1) + 1
  waiting > checks_a_week * (expiry - @week)
}

// The last week that the sensor could take readings before its next chance of a check. An unplanned
// week is such a chance, unless every monitor is down.
fn Round.last_reading(self, sensor: Size) -> Int {
  var last = @week
  for week in @week + 1..@plan.week_count() {
    is_unplanned = @plan.sensors[sensor].weeks[week] == :unplanned
    if (is_unplanned and @has_monitor[week]) or @plan.is_checked(sensor, week) { break }

    if is_unplanned or @plan.measured_site(sensor, week) is not none { last = week }
  }

  last
}

fn Round.unfinished_visit(self, sensor: Size) -> Size? {
  site = try @plan.site_of(sensor, @week - 1)
  if @plan.sites[site].kind == :monitor { return none }
  if @is_short[site] and not @is_covered(site) { site } else { none }
}

fn Round.next_neighborhood(self, sensor: Size) -> Size? {
  open = @sites_of(:neighborhood).filter(site => not @is_covered(site))
  open.min_by(site => (not @is_short[site], @meters_to(sensor, site)))
}

// A monitor is best, but a freshly checked sensor will do if it saves a journey.
fn Round.nearest_check(self, sensor: Size) -> Size? {
  proved require @is_sound() and sensor < @chosen.size
  claim if result is some(site) { @offers_check(site) }

  if @week + 1 == @plan.week_count() { return none }
  var places = @sites_of(:monitor).filter(site => not @is_down(site))
  for other, chain in @chains {
    invariant every place in places { @offers_check(place) }

    if chain is some(offered)
        and @is_worth_borrowing(offered, sensor)
        and @chosen[other] is some(site)
        and not @is_down(site) {
      places.push(site)
    }
  }

  places.min_by(site => @meters_to(sensor, site))
}

fn Round.is_worth_borrowing(self, chain: Chain, sensor: Size) -> Bool {
  limits = @plan.settings
  is_fresh =
    chain.age(@week) * 4 <= limits.max_age and chain.age(@last_reading(sensor)) <= limits.max_age
  is_only_way = not @has_monitor[@week] and chain.age(@week) < limits.max_age
  chain.links.size < limits.max_links
    and (is_fresh or is_only_way)
    and chain.monitor_week() > (@chains[sensor].map(own => Int(own.monitor_week())) else -1)
}

fn Round.is_covered(self, site: Size) -> Bool {
  for sensor, choice in @chosen {
    if choice == site and @chains[sensor] is not none { return true }
  }

  false
}

fn Round.is_down(self, site: Size) -> Bool { @plan.sites[site].is_down(@week) }

fn Round.sites_of(self, kind: Kind) -> List<Size> {
  List
    .filled_by(@plan.sites.size, site => Size(site))
    .filter(site => @plan.sites[site].kind == kind)
}

// The office isn't on the map, so each sensor that's there starts from a different site, which
// spreads them over the city.
fn Round.meters_to(self, sensor: Size, site: Size) -> Int {
  from = @plan.site_of(sensor, @week - 1) else (sensor * @plan.sites.size / @plan.sensors.size)
  (@plan.sites[from].spot.km_to(@plan.sites[site].spot) * 1000.0).to_int()
    else panic("Delhi is finite")
}
