import unicode
import ./rules/sites { Name, Site, name_key }
import ./rules/sketches { Doodle, sketch, with_monitor_down }
import ./rules/plan { Placement }

// The spaces in a name from a file may be of any kind.
table Gap   | text: Str {
  space     | " "
  tab       | "\t"
  new_line  | "\n"
  line_end  | "\r\n"
  separator | "\u{2028}"
}

test "volunteers who follow each message put every sensor where it's planned" (
  doodle: Doodle,
  gap: Gap,
) {
  var plan = doodle.varied()
  plan.rename_sensor(0, Name("Old{gap.text}S2"))
  plan.replace_site(0, Site { ..plan.sites[0], name: Name("Site 2{gap.text}East") })

  var whereabouts = Map.of(plan.sensors, it => (name_key(it.name), name_key("Office")))
  traced = Traced(plan)
  for week in 0..=plan.week_count() {
    lines = unicode.split_where(message(traced, week), c => c is '\n' | '\r' | '\u{2028}')
    for line in lines[1..].filter(it => not it.is_empty()) {
      (sensor, some(rest)) = line.cut_text(": ") else panic("a line names no sensor")
      (from, some(to)) = rest.cut_text(". ").0.cut_text(" → ") else panic("a line has no journey")
      expect whereabouts.get(name_key(sensor)) == name_key(from)
      whereabouts[name_key(sensor)] = name_key(to)
    }

    for sensor in plan.sensors {
      placement: Placement = if week < plan.week_count() { sensor.weeks[week] } else { :held }
      planned: Text = if placement is :at(site) | :no_data(site) {
        plan.sites[site].name
      } else {
        "Office"
      }

      expect whereabouts.get(name_key(sensor.name)) == name_key(planned)
    }
  }
}

test "a move into a week with no data is still listed, and isn't called untrusted" {
  traced = Traced(sketch(["WAb", ".ab"]))
  expect errands_for(traced, 0).map(it => it.job) == ["Set it beside the monitor (no data)"]
  expect errands_for(traced, 1).map(it => it.job)
    == ["Set it beside S2 (no data)", "Set it beside S1 (not trusted)"]
}

test "a move to a monitor that's down says so, in just that week" {
  traced = Traced(with_monitor_down(sketch(["MMa", ".Mb"]), 2, 2))
  expect errands_for(traced, 0).map(it => it.job) == ["Set it beside the monitor"]
  expect message(traced, 1).lines()[1..]
    == ["S2: Office → Monitor. The monitor is down. Set it beside S1."]
}

test "a move to a monitor that's down says if the sensor has no data, or isn't trusted" {
  no_data = Traced(with_monitor_down(sketch(["MMa", ".Wb"]), 2, 2))
  expect errands_for(no_data, 1).map(it => it.job)
    == ["The monitor is down. Set it beside S1 (no data)"]

  unchecked = Traced(with_monitor_down(sketch(["MMa", ".Mb"]), 1, 2))
  expect errands_for(unchecked, 0).map(it => it.job) == ["The monitor is down"]
  expect errands_for(unchecked, 1).map(it => it.job)
    == ["The monitor is down. Set it beside S1 (not trusted)"]
}

// A generated plan's sensors are S1 to S8, so no name is part of another, or of a job's own words.
test "a move names just the other sensors that are there, unless a monitor checks it" (
  doodle: Doodle,
) {
  plan = doodle.plan()
  traced = Traced(plan)
  for week in 0..plan.week_count() {
    for errand in errands_for(traced, week) {
      site = plan.sites.find_where(it => it.name == errand.to) else continue
      if plan.sites[site].kind == :monitor and not plan.sites[site].down_weeks.has(week) {
        continue
      }

      for other in plan.sensors {
        is_there = other.name != errand.sensor and other.weeks[week].site() == site
        expect errand.job.contains(other.name) == is_there
      }
    }
  }
}

test "a volunteer who brings a sensor to a comparison that a chain relies on is told of it" (
  doodle: Doodle,
) {
  plan = doodle.plan()
  traced = Traced(plan)
  lists = List.filled_by(plan.week_count(), week => errands_for(traced, week))
  for chain in traced.chains.flat_map(week => week.filter_map(it => it)) {
    for at in 1..chain.links.size {
      pair = chain.links[at - 1..at + 1].map(link => plan.sensors[link.sensor].name)
      for errand in lists[chain.links[at].week] {
        if errand.sensor == pair[0] { expect errand.job.contains(pair[1]) }
        if errand.sensor == pair[1] { expect errand.job.contains(pair[0]) }
      }
    }
  }
}
