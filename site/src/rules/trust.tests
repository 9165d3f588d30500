import ./sketches { Doodle, sketch }

// Draws each week as the number of links in the sensor's chain, or a dot if it has none.
fn link_counts(plan: Plan) -> List<Text> {
  weeks = trace_campaign(plan)
  List.filled_by(plan.sensors.size, sensor => {
    weeks.map(chains => chains[sensor].map(chain => "{chain.links.size}") else ".").join("")
  })
}

test "a check lasts for the allowed age, and does nothing for the weeks before it" {
  expect link_counts(sketch(["aMaaaa"], max_age: 3)) == [".1111."]
}

test "a comparison passes on the age of the check at the monitor" {
  expect link_counts(sketch(["Maaaa", "bbabb"], max_age: 3)) == ["1111.", "..22."]
}

test "a chain stops at the allowed number of links" {
  rows: List<Text> = ["Ma..", ".ab.", "..bc"]
  expect link_counts(sketch(rows, max_links: 1)) == ["1111", "....", "...."]
  expect link_counts(sketch(rows, max_links: 2)) == ["1111", ".222", "...."]
  expect link_counts(sketch(rows, max_links: 3)) == ["1111", ".222", "..33"]
}

test "sensors can't keep each other trusted by meeting in a circle" {
  expect link_counts(sketch(["aaa", "aaa"], max_links: 6)) == ["...", "..."]
  circle = sketch(["Ma.ca.c", ".ab.ab.", "..bc.bc"], max_links: 6)
  expect link_counts(circle) == ["1111...", ".222...", "..32..."]
}

test "a meeting before the check, or at the office, passes nothing on" {
  expect link_counts(sketch(["aM.-", "ab.-"])) == [".111", "...."]
}

test "an older, shorter chain is passed on when the newest has no links to spare" {
  plan = sketch(["M.ab..", ".Ma...", "...bcc"], max_age: 4)
  expect link_counts(plan) == ["112222", ".11111", "...22."]
}

test "one meeting can count in both directions, for chains from different checks" {
  // The first and the fourth sensor meet in the fifth week.
  rows: List<Text> = ["M...c..", ".Ma....", "..ab...", "...bca.", ".....ab", "......b"]
  chains = trace_campaign(sketch(rows, max_age: 8, max_links: 4))[6]
  expect chains[0].map(chain => chain.links.map(it => it.sensor)) == [1, 2, 3, 0]
  expect chains[5].map(chain => chain.links.map(it => it.sensor)) == [0, 3, 4, 5]
}

// Tries every way back from a sensor to a monitor, and gives each one's first week and its links.
fn ways_back(plan: Plan, sensor: Int, latest: Int, links_left: Int) -> List<(Int, Int)> {
  var ways = List<(Int, Int)>()
  if links_left == 0 { return ways }
  for week in 0..=latest {
    :at(site) = plan.sensors[sensor].weeks[week] else continue
    is_down = plan.sites[site].down_weeks.any(down => down == week)
    if plan.sites[site].kind == :monitor and not is_down { ways.push((week, 1)) }
    for other, partner in plan.sensors {
      if other == sensor or partner.weeks[week] != :at(site) { continue }
      for way in ways_back(plan, other, week - 1, links_left - 1) { ways.push((way.0, way.1 + 1)) }
    }
  }

  ways
}

test "the chains match a search of every way back" (doodle: Doodle) {
  plan = doodle.crowded()
  for week, chains in trace_campaign(plan) {
    for sensor, chain in chains {
      ways = ways_back(plan, sensor, week, plan.settings.max_links)
      best =
        ways.filter(way => week - way.0 <= plan.settings.max_age).min_by(way => (-way.0, way.1))
      expect chain.map(it => (Int(it.monitor_week()), Int(it.links.size))) == best
    }
  }
}
