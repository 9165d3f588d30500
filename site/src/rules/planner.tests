import random
import ./calendar { Span }
import ./sketches { Doodle, rows_of, sketch, with_monitor_down }
import ./verdicts
import ./sites

fn filled(take plan: Plan) -> Plan {
  fill(edit plan)
  plan
}

test "a lone sensor is checked, visits the nearest sites in need, and is checked again in time" {
  expect rows_of(filled(sketch(["........"], max_age: 4))) == ["MaabbMcc"]
}

test "a free week goes to a check if the readings that are booked after it would expire" {
  expect rows_of(filled(sketch(["Ma.bbb"]))) == ["MaMbbb"]
}

test "a sensor is checked beside a fresh one that's nearer than the monitor, if links allow" {
  rows: List<Text> = ["Maa", "b.b"]
  expect rows_of(filled(sketch(rows, max_age: 4, max_links: 2))) == ["Maa", "bab"]
  expect rows_of(filled(sketch(rows, max_age: 4, max_links: 1))) == ["Maa", "bMb"]
}

test "with no sites, nothing is planned" {
  var plan = Plan(sketch(["..."]).settings)
  plan.add_sensor("S1")
  expect filled(plan) == plan
}

test "filling never adds an untrusted reading, or spoils a trusted one" (doodle: Doodle) {
  plan = doodle.plan()
  before = verdicts.judge(Traced(plan))
  for sensor, row in verdicts.judge(Traced(filled(plan))) {
    for week, entry in row {
      expect entry.shade != :untrusted or before[sensor][week].shade == :untrusted
    }
  }
}

test "a sensor with no data neither covers its site nor checks another" {
  expect rows_of(filled(sketch(["MA", "M."]))) == ["MA", "Ma"]
  expect rows_of(filled(sketch(["MAa", "b.b"], max_age: 4))) == ["MAa", "bMb"]
}

fn filled_with_outage(rows: [Text], first: Int, last: Int) -> List<Text> {
  rows_of(filled(with_monitor_down(sketch(rows), first, last)))
}

test "a sensor waits for a monitor that's down" {
  expect filled_with_outage(["..."], 1, 1) == [".Ma"]
}

test "a sensor is checked early if its chain would expire while the monitor is down" {
  expect filled_with_outage(["........"], 5, 7) == ["MaaMccb."]
  expect filled_with_outage(["Ma..bb"], 4, 4) == ["MaMabb"]
}

test "a sensor that's due for a check goes on taking readings while it can't have one" {
  expect filled_with_outage(["M....."], 2, 6) == ["Maab.."]
}

test "with the monitor down, a sensor is checked beside another, but not at that monitor" {
  expect filled_with_outage(["Maaa", "-..."], 2, 4) == ["Maaa", "-abb"]
  expect filled_with_outage(["MMaa", "-..."], 2, 4) == ["MMaa", "-.ab"]
}

test "a sensor goes to a further monitor if the nearest is down" {
  var plan = with_monitor_down(sketch(["a.."]), 2, 2)
  plan.replace_site(3, sites.Site { ..plan.sites[3], kind: :monitor })
  expect filled(plan).site_of(0, 1) == 3
}

test "filling keeps every mark, and sends no sensor to a monitor that's down" (doodle: Doodle) {
  plan = doodle.plan()
  after = filled(plan)
  expect after.sites == plan.sites
  for sensor, row in after.sensors {
    for week, placement in row.weeks {
      was = plan.sensors[sensor].weeks[week]
      expect placement == was
        or (was == :unplanned
          and placement is :at(site)
          and not plan.sites[site].down_weeks.has(week))
    }
  }
}

test "with the monitor down, a sensor is checked beside another, whichever is listed first" {
  var plan = with_monitor_down(sketch(each(["-....", "M...."], ["M....", "-...."])), 2, 5)
  plan.remove_site(3)
  traced = Traced(filled(plan))
  expect traced.plan.are_compared(0, 1, 1) and traced.plan.site_of(0, 1) != 0
  expect coverage.covered_weeks(traced.reports()) == 5
  expect verdicts.lapses(verdicts.judge(traced)).is_empty()
  expect traced.reports().all(report => report.missed().is_empty())
}

test "a chain that would expire in an outage is renewed beside a newer one that's listed later" {
  expect filled_with_outage(["M-.bb-", "-M...."], 3, 6) == ["M-abb-", "-Maac."]
}

test "with too few sites in an outage, a sensor that has a link to spare gets one first" {
  var plan = with_monitor_down(sketch(["-a-.-", "Ma-.-", "---.."], max_age: 4), 2, 5)
  for site in [3, 2] { plan.remove_site(site) }
  expect rows_of(filled(plan)) == ["-a-.-", "Ma-a-", "---aa"]
}

// Every monitor is down from some week to the end, and most of those weeks are unplanned.
fn in_long_outage(doodle: Doodle) -> Plan {
  var plan = doodle.plan(), rng = random.new(doodle.seed)
  if plan.is_recorded(0) { plan.reopen_from(0) }
  outage = Span { first: rng.below(plan.week_count()), last: plan.week_count() - 1 }
  for site in 0..plan.sites.size {
    if plan.sites[site].kind == :monitor { plan.set_down(site, outage, true) }
  }

  for sensor in 0..plan.sensors.size {
    for week in outage.first..=outage.last {
      if rng.below(4) > 0 { plan.place(sensor, week, :unplanned) }
    }
  }

  plan
}

// A sensor that joined this one at its neighborhood would be trusted in the week after.
fn could_check_another(traced: Traced, sensor: Size, week: Size) -> Bool {
  plan = traced.plan
  site = plan.measured_site(sensor, week) else return false
  chain = traced.chains[week][sensor] else return false
  plan.sites[site].kind == :neighborhood
    and chain.links.all(link => link.week < week)
    and chain.links.size < plan.settings.max_links
    and chain.age(week + 1) <= plan.settings.max_age
}

test "in an outage, no sensor waits unchecked at the office while another could check it" (
  doodle: Doodle,
) {
  traced = Traced(filled(in_long_outage(doodle)))
  plan = traced.plan
  for week in 0..plan.week_count() - 1 {
    if plan.sites.any(site => site.can_check(week)) { continue }
    for waiting, row in plan.sensors {
      if row.weeks[week] != :unplanned or traced.chains[week][waiting] is not none { continue }
      for other in 0..plan.sensors.size { expect not could_check_another(traced, other, week) }
    }
  }
}
