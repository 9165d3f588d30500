import ./exports
import ./rules/coverage { Traced }
import ./rules/verdicts
import ./rules/sketches { Doodle, sketch }

fn with_names(plan: Plan, sensor_names: [Name], site_names: [Name]) -> Text {
  var saved = OldPlan {
    settings: plan.settings,
    sites: plan.sites,
    sensors: plan.sensors,
    recorded_weeks: plan.recorded_weeks,
  }

  for at, edit sensor in saved.sensors { sensor.name = sensor_names.get(at) else sensor.name }
  for at, edit site in saved.sites { site.name = site_names.get(at) else site.name }

  json.encode(saved)
}

test "a name that isn't allowed gets a number that no other has" {
  text = with_names(sketch(["Ma", "bc", "-."]), ["S0", "s0 ", "S0 (2)"], ["Office", "\u{200e}"])
  plan = read_kept(text) else panic("it wasn't read")
  expect plan.sensors.map(it => it.name) == ["S0", "s0 (3)", "S0 (2)"]
  expect plan.sites.map(it => it.name) == ["Office (2)", "\u{200e} (2)", "Bawana", "Chhawla"]
}

table Awkward | spelling: Str {
  office      | "Office"
  padded      | " office "
  numbered    | "Office (2)"
  invisible   | "\u{200e}"
  control     | "Office\u{1}"
  braille     | "\u{2800}"
  longest     | "A name that takes all its forty letters."
}

test "whatever its names, a kept plan loses nothing else" (
  doodle: Doodle,
  picks: List<Awkward>,
  others: List<Name>,
) {
  plan = doodle.varied()
  names = picks.map(it => Name(it.spelling)) + others
  kept = read_kept(with_names(plan, names, names)) else panic("it wasn't read")
  expect kept.settings == plan.settings and kept.recorded_weeks == plan.recorded_weeks
  expect kept.sensors.map(it => it.weeks) == plan.sensors.map(it => it.weeks)
  expect kept.sites.map(it => (it.kind, it.spot, it.down_weeks))
    == plan.sites.map(it => (it.kind, it.spot, it.down_weeks))
}

test "a kept plan that breaks another rule still isn't read" {
  expect read_kept(with_names(sketch(["c"]), [], ["Office"]).replace(`{"at":3}`, `{"at":4}`))
    is none
}

test "a plan with one digit changed is refused, or can be judged and listed" (
  doodle: Doodle,
  choice: u16,
  digit: u8,
) {
  var bytes = json.encode(doodle.varied()).into_bytes()
  digits = List.filled_by(bytes.size, at => at).filter(at => bytes[at].is_digit())
  bytes[digits[choice % digits.size]] = '0' + digit % 10
  traced = Traced(read_kept(bytes.utf8_lossy()) else return)
  expect exports.weekly_chains(traced.plan, verdicts.judge(traced)).contains("Verdict")
  expect exports.moving_lists(traced).contains("Take to")
}

// This is how the page wrote a plan before it had outages or a record.
fn older_text() -> Text {
  settings = `{"start":"2027-03-01","week_count":4,"max_age":3,"max_links":2,"season_goal":2}`
  places = [
    `{"name":"Monitor","kind":"monitor","spot":{"latitude":28.600000,"longitude":77.200000}}`,
    `{"name":"Alipur","kind":"neighborhood","spot":{"latitude":28.700000,"longitude":77.200000}}`,
    `{"name":"Bawana","kind":"neighborhood","spot":{"latitude":28.800000,"longitude":77.200000}}`,
    `{"name":"Chhawla","kind":"neighborhood","spot":{"latitude":28.600000,"longitude":77.000000}}`,
  ]
  sensor = `{"name":"S1","weeks":[{"at":0},{"at":1},"held"` + `,"unplanned"`.repeat(49) + "]}"
  `{"settings":` + settings + `,"sites":[` + places.join(",") + `],"sensors":[` + sensor + "]}"
}

test "an older plan opens as it was, from a file or the browser" {
  expect json.try_decode<Plan>(older_text()) == sketch(["Ma-."])
  expect read_kept(older_text()) == sketch(["Ma-."])
}

test "a kept plan whose record is impossible isn't opened without it" {
  text = json.encode(sketch(["Ma."]))
  expect read_kept(text.replace(`"recorded_weeks":0`, `"recorded_weeks":2`))?.recorded_weeks == 2
  expect read_kept(
    text.replace(`"recorded_weeks":0`, `"recorded_weeks":` + each("3", "4", "99", "-1"))
  ) is none
}
