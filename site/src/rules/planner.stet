// Fills a plan's unplanned weeks. It's greedy, and takes one week at a time, so it may miss a
// better plan. What it proposes is judged by the same rules as a plan that's made by hand.
// planner_outage.stet has what it does when every monitor is down.
import ./calendar
import ./chains { Chain, Link, is_trusted, vouches_for }
import ./coverage { Report, Traced }
import ./plan { Plan, weeks_in_year }
import ./trust

part planner_outage, proofs/planner

pub fn fill(edit plan: Plan) {
  // Whatever the coordinator has decided stays as it was.
  claim keeps_decisions(old plan, plan)

  // No reading loses its trust, and every one that's added is trusted.
  claim keeps_trust(old plan, plan)
  claim adds_only_trusted(old plan, plan)

  // Nobody is sent to a monitor that's down.
  claim avoids_down_monitors(old plan, plan)

  var reports = Traced(plan).reports()
  for week in 0..plan.week_count() {
    // No later week can spoil a chain, since a chain only runs through weeks that are decided.
    invariant keeps_decisions(old plan, plan) and adds_only_trusted(old plan, plan)

    var round = Round(plan, week, reports)
    if round.is_outage[week] { round.choose_sites_in_outage() } else { round.choose_sites() }
    round.add_covered_weeks(edit reports)
    round.book(edit plan)
    proof booking_is_safe(old plan, round, plan)
  }
}

spec fn keeps_decisions(before: Plan, after: Plan) -> Bool {
  after.has_setup_of(before) and every sensor in 0..before.sensors.size {
    every week in 0..weeks_in_year {
      before.sensors[sensor].weeks[week] == :unplanned
        or after.sensors[sensor].weeks[week] == before.sensors[sensor].weeks[week]
    }
  }
}

spec fn keeps_trust(before: Plan, after: Plan) -> Bool {
  every sensor in 0..before.sensors.size {
    every week in 0..weeks_in_year {
      if is_trusted(before, sensor, week) { is_trusted(after, sensor, week) }
    }
  }
}

spec fn adds_only_trusted(before: Plan, after: Plan) -> Bool {
  every sensor in 0..before.sensors.size {
    every week in 0..weeks_in_year {
      after.site_of(sensor, week) == before.site_of(sensor, week) or is_trusted(after, sensor, week)
    }
  }
}

spec fn avoids_down_monitors(before: Plan, after: Plan) -> Bool {
  every sensor in 0..before.sensors.size {
    every week in 0..weeks_in_year {
      if after.site_of(sensor, week) is some(site) and before.site_of(sensor, week) is none {
        not after.sites[site].is_down(week)
      }
    }
  }
}

// One week, while its sites are being chosen.
type Round {
  plan: Plan,
  week: Size,
  chains: List<Chain?>,  // These are each sensor's chain, and the site that it measures.
  chosen: List<Size?>,
  is_short: List<Bool>,   // This says whether each site needs more weeks this season.
  is_outage: List<Bool>,  // This says whether every monitor is down in each week.
}

fn Round.new(plan: Plan, week: Size, reports: [Report]) -> Round {
  proved require week < plan.week_count()
  claim result.plan == plan and result.week == week and result.is_sound()

  seasons = calendar.seasons(plan.settings)
  var is_short = List.filled(plan.sites.size, false)
  for report in reports {
    score = coverage.score(
      report.covers,
      seasons,
      seasons[week],
      plan.settings.season_goal,
      plan.recorded_weeks,
    )
    is_short[report.site] = score.is_missed()
  }

  chosen = List.filled_by(plan.sensors.size, sensor => plan.measured_site(sensor, week))
  chains = trust.trace_week(plan, week)
  Round { plan, week, chains, chosen, is_short, is_outage: outage_weeks(plan) }
}

// The sensors that are due for a check go last, since they may join one of the others.
fn Round.choose_sites(edit self) {
  proved require @is_sound()
  claim @follows(old self)

  for sensor in @send_ready(@sensors()) {
    @choose(sensor, @nearest_check(sensor, chain => @is_fresh_enough(chain, sensor)))
  }
}

// Takes the unplanned sensors in this order, and sends those that are ready to take readings. It
// returns the rest, which are due for a check.
fn Round.send_ready(edit self, order: [Size]) -> List<Size> {
  proved require @is_sound()
  claim @follows(old self)
  claim every it in result { it < @chosen.size and @is_free(it) }

  var due = List<Size>(), ready = List<Size>()
  for sensor in order {
    invariant every it in ready {
      it < @chosen.size and @is_free(it) and @chains[it] is not none
    }

    if @plan.sensors[sensor].weeks[@week] != :unplanned { continue }
    if @is_due(sensor, due) { due.push(sensor) } else { ready.push(sensor) }
  }

  // Those that are partway through a visit finish it, before any other can take their sites.
  for sensor in ready { @choose(sensor, @unfinished_visit(sensor)) }

  for sensor in ready {
    if @chosen[sensor] is none { @choose(sensor, @next_neighborhood(sensor)) }
  }

  due
}

// A choice is final, since another sensor may be sent to join this one.
fn Round.choose(edit self, sensor: Size, choice: Size?) {
  require sensor < @chosen.size and @chosen[sensor] is none
  proved require @is_sound() and @is_free(sensor)
  proved require if choice is some(site) { @is_safe(sensor, site) }
  claim @follows(old self)

  @chosen[sensor] = choice
}

fn Round.book(self, edit plan: Plan) {
  proved require @is_sound() and plan == @plan
  claim @is_booked(plan, @chosen.size)

  for sensor, choice in @chosen {
    if choice is some(site) and plan.sensors[sensor].weeks[@week] == :unplanned {
      plan.place(sensor, @week, :at(site))
    }
  }
}

fn Round.add_covered_weeks(self, edit reports: List<Report>) {
  for edit report in reports {
    if @is_covered(report.site) { report.covers[@week] = :covered }
  }
}

// Whether the sensor should spend this week being checked, given those that already will.
fn Round.is_due(self, sensor: Size, due: [Size]) -> Bool {
  chain = @chains[sensor] else return true
  expiry = chain.monitor_week() + @plan.settings.max_age + 1
  if expiry >= @plan.week_count() { return false }
  if @last_reading(sensor) >= expiry { return true }

  // If many would expire together, some go early, so that the city is never left without readings.
  expires_too = @chains.map(other => other?.monitor_week() == chain.monitor_week())
  waiting = expires_too.count(it => it) - due.count(other => expires_too[other])
  waiting > @checks_a_week() * (expiry - @week)
}

// The most checks that should be left to one week. A check lasts for its own week and the allowed
// age, so the steady rate would just keep every sensor trusted. An early check wastes the rest of a
// chain, so a week takes one more than that before any is brought forward.
fn Round.checks_a_week(self) -> Int {
  steady_rate = @chains.size.ceil_div(@plan.settings.max_age + 1)
  steady_rate + 1
}

// The last week that the sensor could take readings before its next chance of a check.
fn Round.last_reading(self, sensor: Size) -> Int {
  var last = @week
  for week in @week + 1..@plan.week_count() {
    if @can_count_on_check(sensor, week) { break }

    is_unplanned = @plan.sensors[sensor].weeks[week] == :unplanned
    if is_unplanned or @plan.measured_site(sensor, week) is not none { last = week }
  }

  last
}

fn Round.unfinished_visit(self, sensor: Size) -> Size? {
  site = try @plan.site_of(sensor, @week - 1)
  if @plan.sites[site].kind == :monitor { return none }
  if @is_short[site] and not @is_covered(site) { site } else { none }
}

fn Round.next_neighborhood(self, sensor: Size) -> Size? {
  open = @plan.sites_of(:neighborhood).filter(site => not @is_covered(site))
  open.min_by(site => (not @is_short[site], @meters_to(sensor, site)))
}

// The nearest site that has a working monitor, or a sensor whose chain is worth borrowing. A check
// in the last week would serve no later reading.
fn Round.nearest_check(self, sensor: Size, is_worth_borrowing: pure fn(Chain) -> Bool) -> Size? {
  proved require @is_sound() and sensor < @chosen.size
  claim if result is some(site) { @offers_check(site) }

  if @week + 1 == @plan.week_count() { return none }
  var places = @plan.sites_of(:monitor).filter(site => not @is_down(site))
  for other, chain in @chains {
    invariant every place in places { @offers_check(place) }

    if chain is some(offered)
        and @would_renew(offered, sensor)
        and is_worth_borrowing(offered)
        and @chosen[other] is some(site)
        and not @is_down(site) {
      places.push(site)
    }
  }

  places.min_by(site => @meters_to(sensor, site))
}

// The chain has a link to spare, and is newer than any that the sensor has.
fn Round.would_renew(self, chain: Chain, sensor: Size) -> Bool {
  chain.links.size < @plan.settings.max_links
    and chain.monitor_week() > (@chains[sensor].map(own => Int(own.monitor_week())) else -1)
}

// A borrowed chain is no newer for it, so the borrower is due again sooner than if it had gone to a
// monitor. The shorter journey is only worth that if the chain has used at most a quarter of the
// allowed age, and lasts until the sensor's next chance of a check.
fn Round.is_fresh_enough(self, chain: Chain, sensor: Size) -> Bool {
  max_age = @plan.settings.max_age
  chain.age(@week) <= max_age / 4 and chain.age(@last_reading(sensor)) <= max_age
}

fn Round.is_covered(self, site: Size) -> Bool {
  for sensor, choice in @chosen {
    if choice == site and @chains[sensor] is not none { return true }
  }

  false
}

fn Round.sensors(self) -> List<Size> { List.filled_by(@chains.size, sensor => Size(sensor)) }

fn Round.is_down(self, site: Size) -> Bool { @plan.sites[site].is_down(@week) }

// The office isn't on the map, so each sensor that's there starts from a different site, which
// spreads them over the city.
fn Round.meters_to(self, sensor: Size, site: Size) -> Int {
  from = @plan.site_of(sensor, @week - 1) else (sensor * @plan.sites.size / @plan.sensors.size)
  (@plan.sites[from].spot.km_to(@plan.sites[site].spot) * 1000.0).to_int()
    else panic("Delhi is finite")
}
