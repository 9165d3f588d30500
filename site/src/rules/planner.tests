import ./sketches { Doodle, rows_of, sketch }
import ./verdicts

fn filled(take plan: Plan) -> Plan {
  fill(edit plan)
  plan
}

test "a lone sensor is checked, visits the nearest sites in need, and is checked again in time" {
  expect rows_of(filled(sketch(["........"], max_age: 4))) == ["MaabbMcc"]
}

test "a free week goes to a check if the readings that are booked after it would expire" {
  expect rows_of(filled(sketch(["Ma.bbb"]))) == ["MaMbbb"]
}

test "a sensor is checked beside a fresh one that's nearer than the monitor, if links allow" {
  rows: List<Text> = ["Maa", "b.b"]
  expect rows_of(filled(sketch(rows, max_age: 4, max_links: 2))) == ["Maa", "bab"]
  expect rows_of(filled(sketch(rows, max_age: 4, max_links: 1))) == ["Maa", "bMb"]
}

test "with no sites, nothing is planned" {
  var plan = Plan(sketch(["..."]).settings)
  plan.add_sensor("S1")
  expect filled(plan) == plan
}

test "filling never adds an untrusted reading, or spoils a trusted one" (doodle: Doodle) {
  plan = doodle.plan()
  before = verdicts.judge(Traced(plan))
  for sensor, row in verdicts.judge(Traced(filled(plan))) {
    for week, entry in row {
      expect entry.mark != :untrusted or before[sensor][week].mark == :untrusted
    }
  }
}

test "a sensor with no data neither covers its site nor checks another" {
  expect rows_of(filled(sketch(["MA", "M."]))) == ["MA", "Ma"]
  expect rows_of(filled(sketch(["MAa", "b.b"], max_age: 4))) == ["MAa", "bMb"]
}
