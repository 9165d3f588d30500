import ./calendar { Span }
import ./coverage { Traced, covered_weeks }
import ./verdicts

test "the example has fifteen sensors, forty neighborhoods, and something to mend" {
  traced = Traced(campaign())
  expect campaign().sensors.size == 15 and traced.reports().size == 40
  expect not verdicts.lapses(verdicts.judge(traced)).is_empty()
  expect traced.reports().any(report => report.missed().has(:winter))
}

test "from an empty year, the planner gives all forty neighborhoods every season" {
  var plan = campaign()
  plan.clear_weeks()
  plan.change_settings(Settings { ..plan.settings, max_age: each(4, 8, 26) })
  planner.fill(edit plan)
  expect Traced(plan).reports().all(report => report.missed().is_empty())
  expect verdicts.lapses(verdicts.judge(Traced(plan))).is_empty()
}

test "with no Down marks, the planner covers 675 weeks of an empty year" {
  var plan = campaign()
  plan.clear_weeks()
  planner.fill(edit plan)
  expect covered_weeks(Traced(plan).reports()) == 675
}

test "sensors that miss their check before a long outage are used in it, listed first or last" {
  first_held = each(0, 10)
  var plan = campaign()
  plan.clear_weeks()
  for monitor in 0..3 { plan.set_down(monitor, Span { first: 1, last: 9 }, true) }
  for sensor in first_held..first_held + 5 { plan.place(sensor, 0, :held) }
  planner.fill(edit plan)

  traced = Traced(plan)
  expect plan.sensors.all(sensor => sensor.weeks[1..10].any(it => it != :unplanned))
  expect covered_weeks(traced.reports()) >= 650
  expect verdicts.lapses(verdicts.judge(traced)).is_empty()
  expect traced.reports().all(report => report.missed().is_empty())
}
