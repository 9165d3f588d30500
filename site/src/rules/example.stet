// The campaign that the page starts with. The places are real, but their positions are rough and
// the plan is made up.
import json
import time { Date }
import ./plan { Plan, Settings, weeks_in_year }
import ./planner
import ./sites { Latitude, Longitude, Name, Site, Spot }

const monitors: List<(Name, Latitude, Longitude)> = [
  ("ITO", 28.629, 77.241),
  ("R.K. Puram", 28.563, 77.187),
  ("Wazirpur", 28.700, 77.165),
]

const neighborhoods: List<(Name, Latitude, Longitude)> = [
  ("Narela", 28.853, 77.092),
  ("Bawana", 28.799, 77.035),
  ("Alipur", 28.798, 77.133),
  ("Burari", 28.753, 77.195),
  ("Bhalswa", 28.742, 77.160),
  ("Rohini", 28.733, 77.105),
  ("Kanjhawala", 28.727, 77.003),
  ("Mundka", 28.682, 77.030),
  ("Mangolpuri", 28.693, 77.085),
  ("Punjabi Bagh", 28.668, 77.128),
  ("Model Town", 28.712, 77.197),
  ("Civil Lines", 28.681, 77.222),
  ("Karawal Nagar", 28.730, 77.272),
  ("Seelampur", 28.670, 77.272),
  ("Seemapuri", 28.688, 77.320),
  ("Anand Vihar", 28.648, 77.310),
  ("Ghazipur", 28.622, 77.328),
  ("Mayur Vihar", 28.604, 77.295),
  ("Chandni Chowk", 28.656, 77.228),
  ("Karol Bagh", 28.652, 77.190),
  ("Mayapuri", 28.632, 77.128),
  ("Janakpuri", 28.622, 77.085),
  ("Uttam Nagar", 28.625, 77.050),
  ("Najafgarh", 28.609, 76.980),
  ("Jaffarpur", 28.594, 76.912),
  ("Chhawla", 28.558, 77.000),
  ("Dwarka", 28.585, 77.048),
  ("Palam", 28.589, 77.086),
  ("Mahipalpur", 28.546, 77.125),
  ("Vasant Kunj", 28.522, 77.153),
  ("Chanakyapuri", 28.595, 77.185),
  ("Nizamuddin", 28.592, 77.243),
  ("Lajpat Nagar", 28.565, 77.243),
  ("Jamia Nagar", 28.561, 77.285),
  ("Okhla", 28.531, 77.272),
  ("Badarpur", 28.495, 77.305),
  ("Sangam Vihar", 28.500, 77.243),
  ("Saket", 28.524, 77.210),
  ("Chhatarpur", 28.496, 77.182),
  ("Aya Nagar", 28.472, 77.133),
]

// The sensors are named after Delhi's birds, which are easier to tell apart than numbers.
const sensors: List<Name> = [
  "Barbet", "Bulbul", "Drongo", "Egret", "Heron", "Hoopoe", "Ibis", "Kite", "Koel", "Lapwing",
  "Myna", "Oriole", "Parakeet", "Shikra", "Sunbird",
]

// This is worked out when the page is built. It's kept as text, since the prover doesn't accept a
// constant Plan once its names are compared by the unicode library.
const campaign_json: Text = json.encode(build())

pub fn campaign() -> Plan {
  json.try_decode<Plan>(campaign_json) else panic("a plan reads back")
}

fn build() -> Plan {
  start = Date { year: 2027, month: 3, day: 1 }
  var plan = Plan(Settings { start, week_count: 52, max_age: 8, max_links: 2, season_goal: 2 })
  for (name, latitude, longitude) in monitors {
    plan.add_site(Site { name, kind: :monitor, spot: Spot { latitude, longitude } })
  }

  for (name, latitude, longitude) in neighborhoods {
    plan.add_site(Site { name, kind: :neighborhood, spot: Spot { latitude, longitude } })
  }

  for name in sensors { plan.add_sensor(name) }
  for week in 9..13 { plan.place(12, week, :held) }
  planner.fill(edit plan)
  leave_work_to_do(edit plan)
  plan
}

// Two sensors miss a check, and most of the winter isn't planned yet.
fn leave_work_to_do(edit plan: Plan) {
  skip_check(edit plan, 2, 10)
  skip_check(edit plan, 10, 20)
  for sensor in 0..plan.sensors.size {
    for week in 44..weeks_in_year { plan.place(sensor, week, :unplanned) }
  }
}

// The sensor stays where it was, in place of its next visit to a monitor.
fn skip_check(edit plan: Plan, sensor: Size, from_week: Size) {
  for week in from_week..weeks_in_year {
    if plan.is_checked(sensor, week) {
      return plan.place(sensor, week, plan.sensors[sensor].weeks[week - 1])
    }
  }
}
