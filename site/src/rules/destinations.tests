import ./sketches { Doodle, sketch, with_monitor_down }

test "a trusted sensor is offered the sites in need first, and an untrusted one a check" {
  traced = Traced(sketch(["Maa", "..."]))
  expect destinations(traced, 0, 0, 2).map(it => it.name)
    == ["Bawana", "Chhawla", "Monitor", "Alipur", "Hold at the office"]
  expect destinations(traced, 1, 1, 2)[..3].map(it => "{it.name} {it.note}")
    == ["Monitor ", "Alipur beside S1", "Bawana has 0, needs 2"]
}

test "a place that's offered as a check does make the sensor trusted" (doodle: Doodle) {
  var drawn = doodle.plan()
  (sensor, week) =
    each((0, min(6, drawn.week_count() - 1)), (drawn.sensors.size - 1, drawn.week_count() - 1))
  if drawn.is_recorded(week) { drawn.reopen_from(week) }
  for offer in destinations(Traced(drawn), sensor, sensor, week) {
    if offer.purpose is not :monitor | :comparison { continue }
    var plan = copy drawn
    plan.place(sensor, week, offer.placement)
    expect Traced(plan).chains[week][sensor] is not none
  }
}

test "a monitor that's down is still offered, but not as a check" {
  offered = destinations(Traced(with_monitor_down(sketch(["..."]), 1, 1)), 0, 0, 0)
  expect offered[3].name == "Monitor" and offered[3].purpose == :down
}
