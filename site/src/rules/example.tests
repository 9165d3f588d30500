import ./coverage { Traced }
import ./verdicts

test "the example has fifteen sensors, forty neighborhoods, and something to mend" {
  traced = Traced(campaign())
  expect campaign().sensors.size == 15 and traced.reports().size == 40
  expect not verdicts.lapses(verdicts.judge(traced)).is_empty()
  expect traced.reports().any(report => report.missed().has(:winter))
}

test "from an empty year, the planner gives all forty neighborhoods every season" {
  var plan = campaign()
  plan.clear_weeks()
  plan.change_settings(Settings { ..plan.settings, max_age: each(4, 8, 26) })
  planner.fill(edit plan)
  expect Traced(plan).reports().all(report => report.missed().is_empty())
  expect verdicts.lapses(verdicts.judge(Traced(plan))).is_empty()
}
