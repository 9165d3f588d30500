// What it means for an edit to leave the record alone, and what follows from that. The edits are in
// plan.stet, and each is proved to follow it.
import ../calendar
import ../chains { Chain, Link, has_happened, has_no_recent_chain, is_recent, vouches_for }
import ../coverage { Traced }
import ../plan { Plan, max_sensors }
import ../trust
import ../verdicts { SensorWeek, Verdict }

// The positions of any sensor and any site that the edit has removed.
pub data Removed { sensor: Size? = none, site: Size? = none }

// Where something was before the one at `removed` went.
spec fn former(position: Int, removed: Size?) -> Int {
  if removed is some(gone) and position >= gone { position + 1 } else { position }
}

spec fn is_same_site(was: Size?, now: Size?, removed: Removed) -> Bool {
  if now is some(site) {
    was is some(before) and before == former(site, removed.site)
  } else {
    was is none
  }
}

// In each recorded week, every sensor is where it was, has data if it had, and is checked if it
// was. So one that has been added or removed is at the office.
pub spec fn keeps_record(before: Plan, after: Plan, removed: Removed) -> Bool {
  after.recorded_weeks >= before.recorded_weeks
    and (before.recorded_weeks == 0
      or (after.settings.start == before.settings.start
        and after.settings.max_age == before.settings.max_age
        and after.settings.max_links == before.settings.max_links))
    and every week in 0..before.recorded_weeks {
      (if removed.sensor is some(gone) { before.site_of(gone, week) is none })
        and every sensor: Size { keeps_visit(before, after, removed, sensor, week) }
    }
}

spec fn keeps_visit(before: Plan, after: Plan, removed: Removed, sensor: Int, week: Int) -> Bool {
  was = former(sensor, removed.sensor)
  is_same_site(before.site_of(was, week), after.site_of(sensor, week), removed)
    and is_same_site(before.measured_site(was, week), after.measured_site(sensor, week), removed)
    and before.is_checked(was, week) == after.is_checked(sensor, week)
}

// They have the same sensors in the same weeks.
spec fn are_same_links(was: [Link], now: [Link], removed: Removed) -> Bool {
  was.size == now.size and every i in 0..was.size {
    was[i].week == now[i].week and was[i].sensor == former(now[i].sensor, removed.sensor)
  }
}

// Up to the end of the record, no chain comes or goes.
pub proof fn keeps_chains(
  before: Plan,
  after: Plan,
  removed: Removed,
  was: [Link],
  now: [Link],
  week: Size,
) {
  require keeps_record(before, after, removed) and week < before.recorded_weeks
  require are_same_links(was, now, removed)
  claim has_happened(before, was, week) == has_happened(after, now, week)
}

// Two good chains may be as new and as short as each other, so this doesn't say which is shown.
spec fn is_same_verdict(was: Verdict, now: Verdict) -> Bool {
  match (was, now) {
    (:trusted(one), :trusted(other)) =>
      one.links[0].week == other.links[0].week and one.links.size == other.links.size
    (:too_long(_), :too_long(_)) | (:too_old(_), :too_old(_)) => true
    (:unchecked, :unchecked) | (:no_data, :no_data) => true
    else => false
  }
}

// It's the same sensor in both plans, and the week was recorded in the first.
spec fn is_kept_week(
  before: Plan,
  after: Plan,
  removed: Removed,
  was: Size,
  now: Size,
  week: Size,
) -> Bool {
  keeps_record(before, after, removed)
    and week < before.recorded_weeks
    and was < before.sensors.size
    and now < after.sensors.size
    and was == former(now, removed.sensor)
}

// A recorded week keeps its dates.
pub proof fn keeps_dates(before: Plan, after: Plan, removed: Removed, week: Size) {
  require keeps_record(before, after, removed) and week < before.recorded_weeks
  claim calendar.first_day(after.settings, week) == calendar.first_day(before.settings, week)
}

// It keeps its verdicts too. `judge` is proved to give only entries that meet these conditions.
pub proof fn keeps_verdicts(
  before: Traced,
  after: Traced,
  removed: Removed,
  was: Size,
  now: Size,
  week: Size,
  one: SensorWeek,
  other: SensorWeek,
) {
  require is_kept_week(before.plan, after.plan, removed, was, now, week)
  require one.shows(before, was, week) and one.verdict.is_true_of(before.plan, was, week)
  require other.shows(after, now, week) and other.verdict.is_true_of(after.plan, now, week)
  claim is_same_verdict(one.verdict, other.verdict)

  keeps_no_data(before.plan, after.plan, removed, was, now, week)
  keeps_best(
    before.plan,
    after.plan,
    removed,
    was,
    now,
    week,
    before.chains[week][was],
    after.chains[week][now],
  )
  if one.verdict is not :trusted(_) | :no_data {
    keeps_reason(before.plan, after.plan, removed, was, now, week, one.verdict, other.verdict)
  }
}

// No plan has a sensor as far down as `max_sensors`.
spec fn former_links(links: [Link], removed: Removed) -> [Link] {
  links.map(link => Link { ..link, sensor: min(former(link.sensor, removed.sensor), max_sensors) })
}

spec fn later_links(links: [Link], removed: Removed) -> [Link] {
  links.map(link => if removed.sensor is some(gone) and link.sensor > gone {
    Link { ..link, sensor: link.sensor - 1 }
  } else {
    link
  })
}

proof fn chain_was_there(before: Plan, after: Plan, removed: Removed, links: [Link], week: Size) {
  require keeps_record(before, after, removed) and week < before.recorded_weeks
  require has_happened(after, links, week)
  claim are_same_links(former_links(links, removed), links, removed)
  claim has_happened(before, former_links(links, removed), week)

  keeps_chains(before, after, removed, former_links(links, removed), links, week)
}

proof fn chain_is_still_there(
  before: Plan,
  after: Plan,
  removed: Removed,
  links: [Link],
  week: Size,
) {
  require keeps_record(before, after, removed) and week < before.recorded_weeks
  require has_happened(before, links, week)
  claim are_same_links(links, later_links(links, removed), removed)
  claim has_happened(after, later_links(links, removed), week)

  prove every i in 0..links.size { before.site_of(links[i].sensor, links[i].week) is not none }

  keeps_chains(before, after, removed, links, later_links(links, removed), week)
}

proof fn keeps_reason(
  before: Plan,
  after: Plan,
  removed: Removed,
  was: Size,
  now: Size,
  week: Size,
  one: Verdict,
  other: Verdict,
) {
  require is_kept_week(before, after, removed, was, now, week)
  require one is not :trusted(_) | :no_data and one.is_true_of(before, was, week)
  require other is not :trusted(_) | :no_data and other.is_true_of(after, now, week)
  claim is_same_verdict(one, other)

  prove every earlier in 0..=week {
    has_no_recent_chain(before, was, earlier) == has_no_recent_chain(after, now, earlier)
  } by {
    keeps_recent(before, after, removed, was, now, earlier)
  }
}

proof fn keeps_no_data(
  before: Plan,
  after: Plan,
  removed: Removed,
  was: Size,
  now: Size,
  week: Size,
) {
  require is_kept_week(before, after, removed, was, now, week)
  claim (before.sensors[was].weeks[week] is :no_data(_))
    == (after.sensors[now].weeks[week] is :no_data(_))

  prove keeps_visit(before, after, removed, now, week)
}

proof fn keeps_best(
  before: Plan,
  after: Plan,
  removed: Removed,
  was: Size,
  now: Size,
  week: Size,
  one: Chain?,
  other: Chain?,
) {
  require is_kept_week(before, after, removed, was, now, week)
  require trust.is_best(before, one, was, week) and trust.is_best(after, other, now, week)
  claim (one is none) == (other is none)
  claim if one is some(first) and other is some(second) {
    first.links[0].week == second.links[0].week and first.links.size == second.links.size
  }

  if one is some(chain) {
    chain_is_still_there(before, after, removed, chain.links, week)
    prove vouches_for(after, later_links(chain.links, removed), now, week)
  }

  if other is some(chain) { chain_was_there(before, after, removed, chain.links, week) }
}

proof fn keeps_recent(
  before: Plan,
  after: Plan,
  removed: Removed,
  was: Size,
  now: Size,
  week: Size,
) {
  require is_kept_week(before, after, removed, was, now, week)
  claim has_no_recent_chain(before, was, week) == has_no_recent_chain(after, now, week)

  prove every links: [Link] {
    if is_recent(before, links, was, week) {
      is_recent(after, later_links(links, removed), now, week)
    }
  } by {
    chain_is_still_there(before, after, removed, links, week)
  }

  prove every links: [Link] {
    if is_recent(after, links, now, week) {
      is_recent(before, former_links(links, removed), was, week)
    }
  } by {
    chain_was_there(before, after, removed, links, week)
  }
}
