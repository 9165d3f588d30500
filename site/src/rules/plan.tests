import ./sketches { annex_plan, recorded_through, rows_of, sketch, with_monitor_down }

test "sending a sensor to a second site takes it away from the first" {
  var plan = sketch(["Maa", "bbb"])
  plan.place(0, 1, :at(3))
  expect rows_of(plan) == ["Mca", "bbb"]
}

test "sensors are compared at a site, but not at the office, or if either has no data" {
  plan = sketch(["aa.-Aa", "ab.-aA"])
  expect List.filled_by(6, week => plan.are_compared(0, 1, week))
    == [true, false, false, false, false, false]
}

test "a shorter campaign hides its last weeks, and a longer one brings them back" {
  var plan = sketch(["Mab"])
  plan.change_settings(Settings { ..plan.settings, week_count: 2 })
  expect plan.site_of(0, 2) is none
  plan.change_settings(Settings { ..plan.settings, week_count: 3 })
  expect plan.site_of(0, 2) == 2
}

test "clearing the weeks keeps the sensors" {
  var plan = sketch(["Ma", "-b"])
  plan.clear_weeks()
  expect plan == sketch(["..", ".."])
}

test "a plan reads back from JSON, unless it breaks a rule" {
  plan = sketch(["Mc-.", "...B"])
  text = json.encode(plan)
  expect json.try_decode<Plan>(text) == plan

  (good, bad) = each(
    (`{"at":3}`, `{"at":4}`),
    (`{"at":3}`, `{"at":[2,3]}`),
    (`{"no_data":2}`, `{"no_data":4}`),
    (`"down_weeks":[]`, `"down_weeks":[1]`),
    (`"held",`, ""),
    ("Bawana", "Alipur"),
    ("Bawana", "ALIPUR"),
    ("Bawana", "Office"),
    ("Monitor", " office"),
    ("S2", "S1"),
    ("S2", "s1"),
    ("S2", "S1 "),
    ("S2", "\u{200e}"),
    (`"max_links":2`, `"max_links":0`),
  )
  expect json.try_decode<Plan>(text.replace(good, bad)) is none
}

test "removing a site frees its weeks, and leaves the others where they were" {
  var plan = sketch(["Mabc-ABC"])
  plan.remove_site(2)
  expect rows_of(plan) == ["Ma.c-A.C"]
}

test "editing the sensors and the sites leaves the other weeks where they were" {
  var plan = sketch(["Mab", "cc-", "b.a"])
  plan.add_sensor("Koel")
  plan.rename_sensor(2, "Myna")
  plan.remove_sensor(0)
  plan.add_site(Site { ..plan.sites[1], name: "Aya Nagar" })
  plan.replace_site(2, Site { ..plan.sites[2], name: "Dwarka" })
  expect plan.sensors.map(it => it.name) == ["S2", "Myna", "Koel"]
  expect plan.sites.map(it => it.name) == ["Monitor", "Alipur", "Dwarka", "Chhawla", "Aya Nagar"]
  expect rows_of(plan) == ["cc-", "d.a", "..."]
}

test "a monitor's marks add up, and can be removed in part" {
  var plan = with_monitor_down(with_monitor_down(sketch(["MMMMMM"]), 4, 5), 2, 4)
  plan.set_down(0, Span { first: 2, last: 2 }, false)
  expect plan.sites[0].down_weeks == [1, 3, 4] and rows_of(plan) == ["MMMMMM"]
}

test "a monitor keeps its marks until it becomes a neighborhood" {
  var plan = with_monitor_down(sketch(["MM"]), 2, 2)
  spot = plan.sites[1].spot
  plan.replace_site(0, Site { name: "ITO", kind: :monitor, spot })
  expect plan.sites[0].down_weeks == [1]
  plan.replace_site(0, Site { name: "ITO", kind: :neighborhood, spot })
  plan.replace_site(0, Site { name: "ITO", kind: :monitor, spot })
  expect plan.sites[0].down_weeks.is_empty()
}

test "recording holds the unplanned weeks, and reopening leaves them held" {
  var plan = recorded_through(sketch(["Maa.", ".bb."]), 2)
  plan.add_sensor("S3")
  expect rows_of(plan) == ["Maa.", "-bb.", "--.."]
  plan.reopen_from(0)
  expect plan == sketch(["Maa.", "-bb.", "--.."])
}

test "clearing every week leaves the record and the Down marks" {
  var plan = recorded_through(with_monitor_down(sketch(["MAaB", ".bb-"]), 2, 4), 2)
  plan.clear_weeks()
  expect plan == recorded_through(with_monitor_down(sketch(["MA..", "-b.."]), 2, 4), 2)
}

test "a recorded visit keeps its sensor and its site, even if it had no data" {
  var plan = recorded_through(sketch(["Ab", "-b"]), 1)
  expect plan.remove_sensor(0) fails Refusal.sensor_removed
  expect plan.remove_site(1) fails Refusal.site_removed
  expect plan.replace_site(1, Site { ..plan.sites[1], kind: :monitor }) fails Refusal.site_kind
  plan.remove_sensor(1)
  plan.replace_site(2, Site { ..plan.sites[2], kind: :monitor })
  plan.remove_site(0)
  expect rows_of(plan) == ["AM"]
}

test "a merged site's visits go to the other with their marks, whichever is listed first" {
  (removed, kept, row) = each((2, 1, "Maac-AAC."), (1, 3, "Mcbc-CBC."))
  var plan = sketch(["Mabc-ABC."])
  sites_left = plan.sites.filter(it => it != plan.sites[removed])
  plan.merge_site(removed, kept)
  expect rows_of(plan) == [row] and plan.sites == sites_left
}

test "a merged monitor is down whenever either was, even after the campaign's end" {
  (removed, kept) = each((4, 0), (0, 4))
  var plan = with_monitor_down(with_monitor_down(annex_plan(), 1, 2), 52, 52)
  plan.set_down(4, Span { first: 9, last: 9 }, true)
  merged = Site { ..plan.sites[kept], down_weeks: [0, 1, 9, 51] }
  plan.merge_site(removed, kept)
  expect plan.sites.filter(it => it.kind == :monitor) == [merged]
}

test "a site with a recorded visit can't be merged into another, but can take one in" {
  row = each("ab", "Ab")
  var plan = recorded_through(sketch([row]), 1)
  expect plan.merge_site(1, 2) fails Refusal.site_merged
  plan.merge_site(2, 1)
  expect rows_of(plan) == [row.replace("b", "a")]
}

// Annex is down in week 2, which is recorded, and has no visit.
fn beside_idle_annex(row: Str) -> Plan {
  var plan = annex_plan()
  plan.remove_sensor(0)
  for week, letter in row.bytes { plan.place(0, week, sketches.placement_for(letter)) }

  recorded_through(plan, 2)
}

test "a merge can't undo a recorded check" {
  var plan = beside_idle_annex(".Mb")
  expect plan.merge_site(4, 0) fails Refusal.check_lost(1)
  expect plan == beside_idle_annex(".Mb")
}

test "a Down mark in a recorded week is carried over if it undoes no check" {
  var plan = beside_idle_annex(each("MaM", "MWM"))
  plan.merge_site(4, 0)
  expect plan.sites[0].down_weeks == [1] and plan.sites.size == 4
}
