import ./sketches { Doodle, sketch }

test "a trusted sensor is offered the sites in need first, and an untrusted one a check" {
  traced = Traced(sketch(["Maa", "..."]))
  expect destinations(traced, 0, 0, 2).map(it => it.name)
    == ["Bawana", "Chhawla", "Monitor", "Alipur", "Hold at the office"]
  expect destinations(traced, 1, 1, 2)[..3].map(it => "{it.name} {it.note}")
    == ["Monitor ", "Alipur beside S1", "Bawana has 0, needs 2"]
}

test "a place that's offered as a check does make the sensor trusted" (doodle: Doodle) {
  for offer in destinations(Traced(doodle.plan()), 0, 0, 6) {
    if offer.purpose is not :monitor | :comparison { continue }
    var plan = doodle.plan()
    plan.place(0, 6, offer.placement)
    expect Traced(plan).chains[6][0] is not none
  }
}
