// Small plans for tests, drawn as text.
import random
import time { Date }
import ./plan { AgeLimit, LinkLimit, Placement, Plan, Settings }
import ./sites { Site, Spot }

const sketch_sites = [
  Site { name: "Monitor", kind: :monitor, spot: Spot { latitude: 28.6, longitude: 77.2 } },
  Site { name: "Alipur", kind: :neighborhood, spot: Spot { latitude: 28.7, longitude: 77.2 } },
  Site { name: "Bawana", kind: :neighborhood, spot: Spot { latitude: 28.8, longitude: 77.2 } },
  Site { name: "Chhawla", kind: :neighborhood, spot: Spot { latitude: 28.6, longitude: 77.0 } },
]

pub table placement_for(letter: u8) -> Placement {
  'M'  => :at(0)
  'a'  => :at(1)
  'b'  => :at(2)
  'c'  => :at(3)
  '-'  => :held
  else => :unplanned
}

// Each row is a sensor, named S1, S2 and so on, and each letter is a week. M is the monitor, a, b
// and c are neighborhoods, a dash is held at the office, and a dot is unplanned. The first row sets
// the length of the campaign, which starts on Monday 1 March 2027.
pub fn sketch(rows: [Text], max_age: AgeLimit = 3, max_links: LinkLimit = 2) -> Plan {
  start = Date { year: 2027, month: 3, day: 1 }
  var plan = Plan(Settings { start, week_count: rows[0].size, max_age, max_links, season_goal: 2 })
  for site in sketch_sites { plan.add_site(site) }
  for sensor, row in rows {
    plan.add_sensor("S{sensor + 1}")
    for week, letter in row.bytes { plan.place(sensor, week, placement_for(letter)) }
  }

  plan
}

// Draws a plan in the letters that `sketch` reads.
pub fn rows_of(plan: Plan) -> List<Text> {
  plan.sensors.map(
    sensor => sensor.weeks[..plan.week_count()].map(it => letter_for(plan, it)).join("")
  )
}

fn letter_for(plan: Plan, placement: Placement) -> Text {
  match placement {
    :unplanned => "."
    :held => "-"
    :at(site) if plan.sites[site].kind == :monitor => "M"
    :at(site) => plan.sites[site].name.first_bytes(1).lower_ascii()
  }
}

// A generated plan, of five sensors and twelve weeks.
pub data Doodle { seed: u32, max_age: AgeLimit, max_links: LinkLimit }

pub fn Doodle.plan(self) -> Plan {
  letters: List<Text> = ["M", "a", "a", "b", "b", "c", "c", ".", ".", ".", "-"]
  var rng = random.new(@seed)
  rows = List.filled_by(5, _ => List.filled_by(12, _ => letters[rng.below(letters.size)]).join(""))
  sketch(rows, max_age: @max_age, max_links: @max_links)
}
