import ./sketches { Doodle, rows_of, sketch }

test "only the untrusted weeks are cleared, and a comparison that's just in time is kept" {
  expect rows_of(without_lapses(Traced(sketch(["Mbbaa-", "cccabM", "..c.bb"]))))
    == ["Mbba.-", "...a.M", "......"]
}

test "the weeks after the campaign's end are kept" {
  var plan = sketch(["abc"])
  plan.settings.week_count = 2
  expect without_lapses(Traced(plan)).sensors[0].weeks[..3] == [:unplanned, :unplanned, :at(3)]
}

test "clearing changes no score, and empties the list" (doodle: Doodle) {
  before = Traced(doodle.plan())
  after = Traced(without_lapses(before))
  expect after.reports().map(it => it.scores) == before.reports().map(it => it.scores)
  expect verdicts.lapses(verdicts.judge(after)).is_empty()
}

test "a week with no data is kept, whether or not its sensor has been checked" {
  expect rows_of(without_lapses(Traced(sketch(["MAa", "Bb."])))) == ["MAa", "B.."]
}
