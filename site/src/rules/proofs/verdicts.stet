// That the board's colors, and the list and the total of untrusted readings, follow from the plan.
part of verdicts

// No week is drawn as trusted without a good chain, or as untrusted if any chain vouches for it.
pub proof fn colors_are_earned(traced: Traced, sensor: Size, week: Size, links: [Link]) {
  require sensor < traced.plan.sensors.size and week < traced.plan.week_count()

  spec entry = judge(traced)[sensor][week]
  claim if entry.shade is :monitor | :direct | :relayed {
    entry.verdict is :trusted(chain)
      and vouches_for(traced.plan, chain.links, sensor, week)
      and has_no_circle(chain.links)
  }

  claim if vouches_for(traced.plan, links, sensor, week) { entry.shade != :untrusted }
}

// From the plan to the page's list, which also names the right site.
pub proof fn lists_what_is_untrusted(traced: Traced, sensor: Size, week: Size) {
  spec listed = lapses(judge(traced))
  claim (any lapse in listed { lapse.has(sensor, week) })
    == is_untrusted_reading(traced, sensor, week)
  claim every lapse in listed {
    if lapse.has(sensor, week) { traced.plan.site_of(sensor, week) == lapse.site }
  }
}

pub proof fn counts_what_is_untrusted(traced: Traced) {
  claim weeks_drawn_as(judge(traced), :untrusted) == range_list(0, traced.plan.sensors.size).sum(
    sensor => range_list(0, traced.plan.week_count())
      .count(week => is_untrusted_reading(traced, sensor, week))
  )

  board = judge(traced)
  prove every sensor in 0..board.size {
    board[sensor].count(entry => entry.shade == :untrusted)
      == range_list(0, traced.plan.week_count())
        .count(week => is_untrusted_reading(traced, sensor, week))
  }
}

// A check at a monitor is a chain by itself.
proof fn check_is_a_chain(plan: Plan, sensor: Size, week: Size) {
  claim if plan.is_checked(sensor, week) {
    vouches_for(plan, [Link { sensor, week }], sensor, week)
  }
}

spec fn can_judge(plan: Plan, recent: [List<Chain?>], sensor: Int, week: Int) -> Bool {
  sensor < plan.sensors.size
    and week < recent.size
    and recent.size == plan.week_count()
    and every w in 0..recent.size { trust.are_recent(plan, recent[w], w) }
}
