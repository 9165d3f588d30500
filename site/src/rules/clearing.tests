import ./plan { Settings }
import ./sketches { Doodle, rows_of, sketch }

test "only the untrusted weeks are cleared, and a comparison that's just in time is kept" {
  expect rows_of(without_lapses(Traced(sketch(["Mbbaa-", "cccabM", "..c.bb"]))))
    == ["Mbba.-", "...a.M", "......"]
}

test "the weeks after the campaign's end are kept" {
  var plan = sketch(["abc"])
  plan.change_settings(Settings { ..plan.settings, week_count: 2 })
  expect without_lapses(Traced(plan)).sensors[0].weeks[..3] == [:unplanned, :unplanned, :at(3)]
}

test "clearing changes no score, and leaves just the recorded weeks on the list" (doodle: Doodle) {
  before = Traced(doodle.plan())
  after = Traced(without_lapses(before))
  expect after.reports().map(it => it.scores) == before.reports().map(it => it.scores)
  recorded = before.plan.recorded_weeks
  (was, now) = (verdicts.judge(before), verdicts.judge(after))
  expect now.map(row => row[..recorded].map(it => it))
    == was.map(row => row[..recorded].map(it => it))
  expect verdicts.lapses(now).all(lapse => lapse.weeks.last < recorded)
}

test "a week with no data is kept, whether or not its sensor has been checked" {
  expect rows_of(without_lapses(Traced(sketch(["MAa", "Bb."])))) == ["MAa", "B.."]
}
