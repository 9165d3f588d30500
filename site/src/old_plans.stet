// The page used to accept names that a Plan now refuses, so a browser or a file may still have
// them.
import json { Json }
import unicode
import ./rules/plan { Plan, Sensor, Settings, max_sensors, max_sites }
import ./rules/sites { Name, Site, name_key, office_name }

// A Plan's fields, without its claims.
data OldPlan is Json {
  settings: Settings,
  sites: List<Site>,
  sensors: List<Sensor>,
  recorded_weeks: Size = 0,
} where sites.size <= max_sites and sensors.size <= max_sensors

// Reads the plan that the browser has kept. A name that isn't allowed gets a number, so that a
// year's planning isn't lost over it.
pub fn read_kept(text: Str) -> Plan? {
  if json.try_decode<Plan>(text) is some(plan) { return plan }
  json.try_decode<Plan>(json.encode(renamed(try json.try_decode<OldPlan>(text))))
}

// The first name that would have to change for this text to be a Plan.
pub fn refused_name(text: Str) -> Name? {
  plan = try json.try_decode<OldPlan>(text)
  mended = renamed(plan).names()
  for position, name in plan.names() {
    if name != mended[position] { return name }
  }

  none
}

fn OldPlan.names(self) -> List<Name> { @sensors.map(it => it.name) + @sites.map(it => it.name) }

fn renamed(take plan: OldPlan) -> OldPlan {
  sensor_names = told_apart(plan.sensors.map(it => it.name), [""])
  site_names = told_apart(plan.sites.map(it => it.name), ["", office_name])
  for position, name in sensor_names { plan.sensors[position].name = name }
  for position, name in site_names { plan.sites[position].name = name }

  plan
}

// Numbers each name that's reserved, or is like an earlier one.
fn told_apart(take names: List<Name>, reserved: [Text]) -> List<Name> {
  var seen = Set.of(reserved.map(it => name_key(it)))
  var in_use = Set.of(names.map(it => name_key(it)))
  for edit name in names {
    if not seen.add(name_key(name)) { name = numbered(name, edit in_use) }
  }

  names
}

fn numbered(name: Name, edit in_use: Set<Text>) -> Name {
  var number = 2
  loop {
    // This leaves room for three digits.
    candidate = Name("{unicode.trim(name).first_chars(34)} ({number})")
    if in_use.add(name_key(candidate)) { return candidate }
    number += 1
  }
}
