// All that the planner does differently for an outage, which here is a week when every monitor is
// down. No new chain can start then, so it makes the most of those that there are.
//
// 1. Beforehand, a sensor is checked early if its chain would expire in the outage.
// 2. Meanwhile, the sensors with the best chains get their sites first.
// 3. One that's due for a check joins any other whose chain would serve it for another week.
// 4. If there's none, it goes on taking readings while its own chain lasts.
part of planner

fn outage_weeks(plan: Plan) -> List<Bool> {
  List.filled_by(plan.week_count(), week => not plan.sites.any(site => site.can_check(week)))
}

// An unplanned week is a chance of a check, but not in an outage. So a sensor whose chain wouldn't
// last until the outage is over comes due before it starts.
fn Round.can_count_on_check(self, sensor: Size, week: Size) -> Bool {
  @plan.is_checked(sensor, week)
    or (@plan.sensors[sensor].weeks[week] == :unplanned and not @is_outage[week])
}

// This takes the place of `choose_sites`.
fn Round.choose_sites_in_outage(edit self) {
  proved require @is_sound()
  claim @follows(old self)

  for sensor in @send_ready(@best_chains_first()) {
    @choose(sensor, @nearest_check(sensor, chain => @is_good_next_week(chain)))
    if @chosen[sensor] is none and @chains[sensor] is not none {
      @choose(sensor, @next_neighborhood(sensor))
    }
  }
}

// A sensor can only join another that has a site already, so those with the most to pass on go
// first.
fn Round.best_chains_first(self) -> List<Size> {
  @sensors().sorted_by(sensor => match @chains[sensor] {
    some(chain) => (chain.age(@week), Int(chain.links.size))
    none => (Int.max_value(), 0)
  })
}

// With no monitor to go to instead, a chain needn't be fresh to be worth borrowing.
fn Round.is_good_next_week(self, chain: Chain) -> Bool {
  chain.age(@week + 1) <= @plan.settings.max_age
}
