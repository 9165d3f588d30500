// A slow, plain version of the page's answers, written from README.md. It calls none of the code
// that it checks, so it would also notice a slip in a definition that the claims share with the
// code.
import random
import time
import ./calendar { Season, Span }
import ./coverage { Cover, Score, Traced }
import ./plan { Plan, Refusal }
import ./sketches { Doodle }
import ./stakes
import ./verdicts { Shade }

// The sensor has some chain of this many links, which starts in that week.
data Calibration { sensor: Int, monitor_week: Int, links: Int }

fn is_working_monitor(plan: Plan, site: Size, week: Int) -> Bool {
  plan.sites[site].kind == :monitor and plan.sites[site].down_weeks.all(down => down != week)
}

// Gives the calibrations that are good in each week.
fn calibrations(plan: Plan, max_links: Int) -> List<List<Calibration>> {
  var weeks = List<List<Calibration>>()
  for week in 0..plan.settings.week_count {
    earlier: List<Calibration> = weeks.last() else []
    kept = earlier.filter(it => week - it.monitor_week <= plan.settings.max_age)
    var good = Set.of(kept)
    for sensor, row in plan.sensors {
      :at(site) = row.weeks[week] else continue
      if is_working_monitor(plan, site, week) {
        good.add(Calibration { sensor, monitor_week: week, links: 1 })
      }

      for offered in kept {
        is_beside = plan.sensors[offered.sensor].weeks[week] == :at(site)
        if is_beside and offered.links < max_links {
          good.add(Calibration { ..offered, sensor, links: offered.links + 1 })
        }
      }
    }

    weeks.push(good.map(it => it))
  }

  weeks
}

fn expected_shade(plan: Plan, good: [Calibration], sensor: Int, week: Int) -> Shade {
  placement = plan.sensors[sensor].weeks[week]
  if placement is :no_data(_) { return :no_data }
  :at(site) = placement else return if placement == :held { :held } else { :unplanned }
  if is_working_monitor(plan, site, week) { return :monitor }
  own = good.filter(it => it.sensor == sensor)
  best = own.min_by(it => (-it.monitor_week, it.links)) else return :untrusted
  if best.links == 1 { :direct } else { :relayed }
}

fn expected_cover(plan: Plan, good: [Calibration], site: Size, week: Int) -> Cover {
  if good.any(it => plan.sensors[it.sensor].weeks[week] == :at(site)) { return :covered }
  if plan.sensors.any(it => it.weeks[week] == :at(site)) { return :untrusted }
  if plan.sensors.any(it => it.weeks[week] == :no_data(site)) { :no_data } else { :empty }
}

const season_by_month: List<Season> = [
  :winter, :winter, :summer, :summer, :summer, :summer, :monsoon, :monsoon, :monsoon,
  :post_monsoon, :post_monsoon, :winter,
]

// The weeks of the campaign that have at least four of their days in the season.
fn weeks_of(plan: Plan, season: Season) -> List<Int> {
  var weeks = List<Int>(), date: time.Date = plan.settings.start
  for week in 0..plan.settings.week_count {
    var days = 0
    for _ in 0..7 {
      if season_by_month[date.month - 1] == season { days += 1 }
      date = date.plus_days(1) else panic("a date")
    }

    if days >= 4 { weeks.push(week) }
  }

  weeks
}

test "the reports agree with the model" (doodle: Doodle) {
  plan = doodle.plan()
  good = calibrations(plan, plan.settings.max_links)
  var reports = Traced(plan).reports()
  for site, place in plan.sites {
    if place.kind == :monitor { continue }
    covers = List.filled_by(good.size, week => expected_cover(plan, good[week], site, week))
    var scores = List<Score>(), missed = List<Season>()
    for season in Season.all {
      weeks = weeks_of(plan, season)
      if weeks.is_empty() { continue }
      covered = weeks.count(week => covers[week] == :covered)
      recorded = weeks.count(week => covers[week] == :covered and week + 1 <= plan.recorded_weeks)
      scores.push(Score {
        season,
        covered,
        recorded,
        needed: min(weeks.size, plan.settings.season_goal),
      })

      if covered < plan.settings.season_goal and covered < weeks.size { missed.push(season) }
    }

    report = reports.remove(0)
    expect report == coverage.Report { site, name: place.name, covers, scores }
    expect report.missed() == missed
  }

  expect reports.is_empty()
}

test "the board and the list of untrusted readings agree with the model" (doodle: Doodle) {
  plan = doodle.plan()
  board = verdicts.judge(Traced(plan))
  lapses = verdicts.lapses(board)
  for week, good in calibrations(plan, plan.settings.max_links) {
    for sensor, row in plan.sensors {
      shade = expected_shade(plan, good, sensor, week)
      expect board[sensor][week].shade == shade
      listed = lapses.filter(it => it.sensor == sensor and it.weeks.first <= week <= it.weeks.last)
      expect listed.size == if shade == :untrusted { 1 } else { 0 }
      expect listed.all(lapse => row.weeks[week] == :at(lapse.site))
    }
  }
}

test "the reason that's given for an untrusted week agrees with the model" (doodle: Doodle) {
  plan = doodle.plan()
  (good, long) =
    (calibrations(plan, plan.settings.max_links), calibrations(plan, plan.sensors.size))
  for sensor, row in verdicts.judge(Traced(plan)) {
    var was_recent = false
    for week, entry in row {
      is_recent = long[week].any(it => it.sensor == sensor)
      has_no_data = plan.sensors[sensor].weeks[week] is :no_data(_)
      expect (entry.verdict == :no_data) == has_no_data
      expect match entry.verdict {
        :trusted(_) => good[week].any(it => it.sensor == sensor)
        :too_long(chain) => is_recent and chain.links.size > plan.settings.max_links
        :too_old(chain) =>
          not is_recent and was_recent and week - chain.links[0].week > plan.settings.max_age
        :unchecked => not is_recent and not was_recent
        :no_data => entry.verdict.chain() is none
      }

      was_recent = was_recent or is_recent
    }
  }
}

// Each is a neighborhood and a week.
fn covered_pairs(plan: Plan) -> Set<(Size, Int)> {
  var pairs = Set<(Size, Int)>()
  for week, good in calibrations(plan, plan.settings.max_links) {
    for it in good {
      :at(site) = plan.sensors[it.sensor].weeks[week] else continue
      if plan.sites[site].kind == :neighborhood { pairs.add((site, week)) }
    }
  }

  pairs
}

test "the warning about a missed visit agrees with the model" (doodle: Doodle) {
  plan = doodle.plan()
  (traced, before) = (Traced(plan), covered_pairs(plan))
  var rng = random.new(doodle.seed)
  for _ in 0..4 {
    (sensor, week) = (rng.below(plan.sensors.size), rng.below(plan.settings.week_count))
    if week < plan.recorded_weeks {
      expect stakes.weeks_at_stake(traced, sensor, week) is none
      continue
    }

    var missed = copy plan
    missed.place(sensor, week, :held)
    after = covered_pairs(missed)
    lost = before.map(it => it).filter(it => not after.has(it))
    warns = lost.any(((site, w)) => w != week or plan.sensors[sensor].weeks[week] != :at(site))
    expect stakes.weeks_at_stake(traced, sensor, week) == if warns { some(lost.size) } else { none }
  }
}

// A merge done by hand, in which each week is sent again before the site is removed.
fn merged_by_hand(take plan: Plan, removed: Size, kept: Size) -> Plan {
  recorded = plan.recorded_weeks
  if recorded > 0 { plan.reopen_from(0) }
  for week in 0..52 {
    if plan.sites[removed].down_weeks.has(week) {
      plan.set_down(kept, Span { first: week, last: week }, true)
    }

    for sensor in 0..plan.sensors.size {
      was = copy plan.sensors[sensor].weeks[week]
      if was == :at(removed) { plan.place(sensor, week, :at(kept)) }
      if was == :no_data(removed) { plan.place(sensor, week, :no_data(kept)) }
    }
  }

  plan.remove_site(removed)
  if recorded > 0 { plan.record_through(recorded - 1) }
  plan
}

// Each sensor's site and shade in each recorded week.
fn record_of(plan: Plan) -> List<(Text, Shade)> {
  good = calibrations(plan, plan.settings.max_links)
  var entries = List<(Text, Shade)>()
  for week in 0..plan.recorded_weeks {
    for sensor, row in plan.sensors {
      name = if row.weeks[week] is :at(site) | :no_data(site) {
        "{plan.sites[site].name}"
      } else {
        ""
      }

      entries.push((name, expected_shade(plan, good[week], sensor, week)))
    }
  }

  entries
}

test "a merge is the same as one by hand, and is refused just if that changes the record" (
  doodle: Doodle,
) {
  set_time_limit(120s)
  var plan = doodle.varied(), rng = random.new(doodle.seed)

  // A long record has a visit to nearly every site.
  if plan.recorded_weeks > 3 { plan.reopen_from(1 + rng.below(3)) }
  for removed, site in plan.sites {
    kept = plan.sites.find_where(it => it != site and it.kind == site.kind) else continue
    expected = merged_by_hand(plan, removed, kept)
    is_allowed = record_of(expected) == record_of(plan)
    var merged = copy plan
    _ = merged.merge_site(removed, kept) catch Refusal(_) { expect not is_allowed }
    expect merged == if is_allowed { expected } else { copy plan }
  }
}
