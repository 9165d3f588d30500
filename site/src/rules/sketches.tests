// Small plans for tests, drawn as text.
import random
import time { Date }
import ./calendar { Span }
import ./plan { AgeLimit, LinkLimit, Placement, Plan, SeasonGoal, Settings, weeks_in_year }
import ./sites { Degrees, Site, Spot }

const sketch_sites = [
  Site { name: "Monitor", kind: :monitor, spot: Spot { latitude: 28.6, longitude: 77.2 } },
  Site { name: "Alipur", kind: :neighborhood, spot: Spot { latitude: 28.7, longitude: 77.2 } },
  Site { name: "Bawana", kind: :neighborhood, spot: Spot { latitude: 28.8, longitude: 77.2 } },
  Site { name: "Chhawla", kind: :neighborhood, spot: Spot { latitude: 28.6, longitude: 77.0 } },
]

pub table placement_for(letter: u8) -> Placement {
  'M'  => :at(0)
  'a'  => :at(1)
  'b'  => :at(2)
  'c'  => :at(3)
  'W'  => :no_data(0)
  'A'  => :no_data(1)
  'B'  => :no_data(2)
  'C'  => :no_data(3)
  '-'  => :held
  else => :unplanned
}

// Each row is a sensor, named S1, S2 and so on, and each letter is a week. M is the monitor, a, b
// and c are neighborhoods, a dash is held at the office, and a dot is unplanned. W, A, B and C are
// the same four sites with no data. The first row sets the length of the campaign, which starts on
// Monday 1 March 2027.
pub fn sketch(rows: [Text], max_age: AgeLimit = 3, max_links: LinkLimit = 2) -> Plan {
  start = Date { year: 2027, month: 3, day: 1 }
  var plan = Plan(Settings { start, week_count: rows[0].size, max_age, max_links, season_goal: 2 })
  for site in sketch_sites { plan.add_site(site) }
  for sensor, row in rows {
    plan.add_sensor("S{sensor + 1}")
    for week, letter in row.bytes { plan.place(sensor, week, placement_for(letter)) }
  }

  plan
}

// Marks Monitor as down. These weeks count from 1, as they do on the page.
pub fn with_monitor_down(take plan: Plan, first: Int, last: Int) -> Plan {
  plan.set_down(0, Span { first: first - 1, last: last - 1 }, true)
  plan
}

// S1 is at a second monitor, Annex, and then at Alipur twice. S2 is unplanned, at Monitor, and at
// Bawana. Annex is the last site, and is down in week 2.
pub fn annex_plan() -> Plan {
  var plan = sketch([".aa", ".Mb"])
  spot = Spot { latitude: 28.5, longitude: 77.2 }
  plan.add_site(Site { name: "Annex", kind: :monitor, spot })
  plan.place(0, 0, :at(4))
  plan.set_down(4, Span { first: 1, last: 1 }, true)
  plan
}

// S1 is checked at Monitor, and passes that on to S2 in week 2. S2 passes it on to S3 in week 3,
// which is one link too many.
pub fn relay_plan() -> Plan { sketch(["Ma-...", "cabbbc", "..bc.."]) }

pub fn recorded_through(take plan: Plan, last: Int) -> Plan {
  plan.record_through(last - 1)
  plan
}

// Draws a plan in the letters that `sketch` reads.
pub fn rows_of(plan: Plan) -> List<Text> {
  plan.sensors.map(
    sensor => sensor.weeks[..plan.week_count()].map(it => letter_for(plan, it)).join("")
  )
}

fn letter_for(plan: Plan, placement: Placement) -> Text {
  match placement {
    :unplanned => "."
    :held => "-"
    :at(site) if plan.sites[site].kind == :monitor => "M"
    :at(site) => plan.sites[site].name.first_bytes(1).lower_ascii()
    :no_data(site) if plan.sites[site].kind == :monitor => "W"
    :no_data(site) => plan.sites[site].name.first_bytes(1).upper_ascii()
  }
}

// What generated plans are drawn from.
pub data Doodle { seed: u32, max_age: AgeLimit, max_links: LinkLimit, season_goal: SeasonGoal }

// A test that calls this runs on both kinds of plan.
pub fn Doodle.plan(self) -> Plan {
  if each(true, false) { @crowded() } else { @varied() }
}

// Five sensors share four sites for twelve weeks, so they meet often.
pub fn Doodle.crowded(self) -> Plan {
  letters: List<Text> = ["M", "a", "a", "b", "b", "c", "c", ".", ".", ".", "-"]
  var rng = random.new(@seed)
  rows = List.filled_by(5, _ => List.filled_by(12, _ => letters[rng.below(letters.size)]).join(""))
  plan = sketch(rows, max_age: @max_age, max_links: @max_links)
  with_record(with_outages(plan, edit rng), edit rng)
}

// This has any start and length, up to eight sensors, and up to twelve sites, any of which may be
// monitors. It's anything from empty to full, including the weeks after the campaign's end.
pub fn Doodle.varied(self) -> Plan {
  var rng = random.new(@seed)
  start = Date { year: 2000, month: 1, day: 1 }.plus_days(rng.below(36_890)) else panic("a date")
  var plan = Plan(Settings {
    start,
    week_count: 1 + rng.below(weeks_in_year),
    max_age: @max_age,
    max_links: @max_links,
    season_goal: @season_goal,
  })

  for site in 0..1 + rng.below(12) {
    latitude = Degrees.units(28_400_000 + rng.below(6) * 100_000)
    longitude = Degrees.units(76_800_000 + rng.below(7) * 100_000)
    kind: sites.Kind = if rng.below(4) == 0 { :monitor } else { :neighborhood }
    plan.add_site(Site { name: "Site {site + 1}", kind, spot: Spot { latitude, longitude } })
  }

  tenths_planned = rng.below(11)
  for sensor in 0..1 + rng.below(8) {
    plan.add_sensor("S{sensor + 1}")
    for week in 0..weeks_in_year {
      if rng.below(10) >= tenths_planned { continue }
      site = rng.below(plan.sites.size)
      plan.place(sensor, week, if rng.below(8) == 0 { :held } else { :at(site) })
    }
  }

  with_record(with_outages(plan, edit rng), edit rng)
}

// A third of plans get a record, of any length.
fn with_record(take plan: Plan, edit rng: random.Rng) -> Plan {
  if rng.below(3) == 0 { plan.record_through(rng.below(plan.week_count())) }
  plan
}

// A third of plans get no outages, and the rest get a few or many.
fn with_outages(take plan: Plan, edit rng: random.Rng) -> Plan {
  tenths_out = [0, 1, 3][rng.below(3)]
  for sensor in 0..plan.sensors.size {
    for week in 0..weeks_in_year {
      :at(site) = plan.sensors[sensor].weeks[week] else continue
      if rng.below(10) < tenths_out { plan.place(sensor, week, :no_data(site)) }
    }
  }

  for site in 0..plan.sites.size {
    if plan.sites[site].kind != :monitor { continue }
    for first in 0..weeks_in_year {
      if rng.below(10) < tenths_out {
        plan.set_down(site, Span { first, last: first + rng.below(3) }, true)
      }
    }
  }

  plan
}

fn season_count(plan: Plan) -> Int { Set.of(calendar.seasons(plan.settings)).size }

fn monitor_count(plan: Plan) -> Int { plan.sites.count(site => site.kind == :monitor) }

test "varied plans often have several monitors and several seasons, and sometimes just one" {
  plans = List.filled_by(100, seed => {
    Doodle { seed: u32(seed), max_age: 3, max_links: 2, season_goal: 2 }.varied()
  })

  expect plans.count(plan => monitor_count(plan) > 1 and season_count(plan) > 1) >= 25
  expect plans.count(plan => monitor_count(plan) > 0 and plan.sites[0].kind != :monitor) >= 25
  for count in 0..=3 { expect plans.any(plan => monitor_count(plan) == count) }
  for count in 1..=4 { expect plans.any(plan => season_count(plan) == count) }
  for count in 1..=8 { expect plans.any(plan => plan.sensors.size == count) }
}
