import test_tabs { css, open_tab, role, wait }
import ./pages {
  Figures, cell, covered_total, figures, first_column, merge, open_plan, saved_plan, select_weeks,
}
import ./rules/plan { Plan, Settings, max_sensors, max_sites }
import ./rules/sites { Degrees, Site, Spot }
import ./rules/sketches { sketch, with_monitor_down }

with test_tabs

test "the help gives this plan's limits" {
  tab = open_plan(sketch(["Ma"], max_age: 5, max_links: 1))
  tab.click("How it works")
  expect tab.has_text(css(".limits"), "at most 1 link, begun at most 5 weeks before")
  tab.click("Close")
  expect tab.count(css(".limits")) == 0
}

test "the example can be mended, and gives a moving list, as README.md shows" {
  set_time_limit(120s)
  tab = open_tab("/")
  expect tab.texts(css(".inspector :is(h2, .badge)")) == ["Drongo, week 15", "Check too old"]
  expect figures(tab)
    == Figures { every_season: "27 of 40", covered: 539, untrusted: 30, unplanned: 120 }
  tab.click("Clear these weeks")
  expect figures(tab)
    == Figures { every_season: "27 of 40", covered: 539, untrusted: 0, unplanned: 150 }
  tab.click("Fill unplanned weeks")
  expect figures(tab)
    == Figures { every_season: "40 of 40", covered: 674, untrusted: 0, unplanned: 1 }

  tab.click("Moving lists")
  tab.type("Week", "Week 45, 3 Jan 2028")
  tab.click("Copy as a message")
  expect (tab.copied() else "").lines() == [
    "Sensor moves: Week 45, 3 Jan 2028",
    "Drongo: R.K. Puram → Seemapuri. Set it beside Oriole.",
    "Heron: R.K. Puram → Najafgarh. Set it beside Sunbird.",
    "Hoopoe: Wazirpur → Burari. Set it beside Myna.",
    "Koel: Kanjhawala → Jaffarpur. Take readings.",
    "Lapwing: R.K. Puram → Chanakyapuri. Take readings.",
  ]
}

test "the example gets every season, though all its monitors are down in weeks 18 to 30" {
  set_time_limit(240s)
  tab = open_tab("/")
  for button in ["Start over", "Clear every week", "Clear them"] { tab.click(button) }

  select_weeks(tab, 1, 18, 30)
  for monitor in ["ITO", "R.K. Puram", "Wazirpur"] {
    tab.type("Monitor to mark", monitor)
    tab.click("Mark Down")
  }

  tab.click("Fill unplanned weeks")
  expect figures(tab)
    == Figures { every_season: "40 of 40", covered: 603, untrusted: 0, unplanned: 78 }
}

test "the example's first 18 weeks can be recorded, and mending it then leaves them alone" {
  set_time_limit(240s)
  tab = open_tab("/")
  expect covered_total(tab) == "Covered weeks (0 recorded) 539"
  tab.click(cell(1, 18))
  tab.click("Record through week 18")
  tab.click(role(:button, "Record"))
  expect covered_total(tab) == "Covered weeks (213 recorded) 539"
  tab.click("Coverage")
  tab.type("Find a neighborhood", "Burari")
  wait(1s)
  expect tab.texts(css(".score, .recorded"))[..4] == ["6", "6 recorded", "2", "0 recorded"]

  before = saved_plan(tab)
  tab.click("Plan")
  tab.click("Clear these weeks")
  tab.click("Fill unplanned weeks")
  for position, sensor in saved_plan(tab).sensors {
    expect sensor.weeks[..18] == before.sensors[position].weeks[..18]
  }

  expect figures(tab).untrusted == 12
    and tab.texts(css(".lapses li")) == [
      "Drongo at Chanakyapuri, weeks 15–18 Check too old",
      "Egret at Nizamuddin, weeks 15–18 Check too old",
      "Heron at Karol Bagh, weeks 15–18 Check too old",
    ]
}

test "every tab fits a phone, with its panels one above another" {
  set_time_limit(120s)
  tab = open_plan(sketch(["Maaabbbbcc", ".abbbb--.."]))
  tab.resize(360, 740)
  for name in ["Plan", "Coverage", "Moving lists", "Chains", "Setup"] {
    tab.click(role(:tab, name))
    expect not tab.overflows_horizontally(css("html"))
    expect tab.bounding_boxes(css(".panel")).all(box => box.width > 300.0)
  }
}

test "the keyboard can reach every tooltip that says something of its own" {
  // The side panel repeats the board's tips, and a list or a table repeats a drawing's.
  mouse_only = css("[data-tip]:not(button, [tabindex='0'], #board *, svg *)")
  tab = open_plan(sketch(["Maab", "ca-."]))
  for name in ["Plan", "Coverage", "Moving lists", "Chains", "Setup"] {
    tab.click(role(:tab, name))
    expect tab.count(mouse_only) == 0
  }
}

test "random use never breaks the page" {
  set_time_limit(240s)
  tab = open_plan(sketch(["Maab", "ca-."]))
  tab.click(role(:tab, each("Plan", "Moving lists", "Setup")))
  tab.run_random_steps(40)
}

fn largest_plan() -> Plan {
  var plan = Plan(Settings { ..sketch(["."]).settings, week_count: 52, max_age: 26, max_links: 6 })
  for number in 0..max_sensors { plan.add_sensor("Sensor {number}") }
  for number in 0..max_sites {
    latitude = Degrees.units(28_450_000 + number / 15 * 30_000)
    longitude = Degrees.units(76_900_000 + number % 15 * 30_000)
    kind: sites.Kind = if number == 0 { :monitor } else { :neighborhood }
    plan.add_site(Site { name: "Site {number}", kind, spot: Spot { latitude, longitude } })
  }

  plan
}

test "the largest plan can be filled and edited" {
  set_time_limit(240s)
  tab = open_plan(largest_plan())
  tab.click("Fill unplanned weeks")
  expect figures(tab).untrusted == 0
  tab.click(cell(2, 1))
  tab.press("delete")
  expect figures(tab).untrusted != 0
}

test "two sites of the largest plan can be merged" {
  set_time_limit(240s)
  tab = open_plan(largest_plan())
  tab.click("Fill unplanned weeks")
  before = figures(tab)
  merge(tab, "Site 1", "Site 199")
  after = figures(tab)
  expect after.every_season.ends_with(" of 198")
  expect after.untrusted == before.untrusted and after.unplanned == before.unplanned
}

test "the largest plan can be filled around a long outage, marked and recorded" {
  set_time_limit(240s)
  tab = open_plan(with_monitor_down(largest_plan(), 2, 52))
  tab.click("Fill unplanned weeks")

  // One check is good for the next 26 weeks, and then nothing can be trusted.
  filled = figures(tab)
  expect filled.covered == 40 * 26 and filled.untrusted == 0 and filled.unplanned == 40 * 25
  tab.click(cell(2, 2))
  tab.click("Mark No data")
  tab.click(cell(2, 52))
  tab.click("Record through week 52")
  tab.click(role(:button, "Record"))
  expect covered_total(tab) == "Covered weeks (1039 recorded) 1039"
  expect figures(tab) is Figures { untrusted: 0, unplanned: 0, .. }
}

test "the example's tables open in their usual order, with no number in any tab's headings" {
  set_time_limit(120s)
  tab = open_tab("/")
  tab.click(role(:tab, "Coverage"))
  expect first_column(tab, "Coverage")[..3] == ["Burari", "Seelampur", "Anand Vihar"]
  tab.click(role(:tab, "Setup"))
  expect first_column(tab, "Sites")[..4] == ["ITO", "R.K. Puram", "Wazirpur", "Alipur"]
  for name in ["Coverage", "Moving lists", "Chains", "Setup"] {
    tab.click(role(:tab, name))
    headings = tab.texts(css("th"))
    expect headings.size >= 4 and not headings.join("").bytes.any(c => c.is_digit())
  }
}

test "rows that tie are in the order that a reader would put their names in" {
  var plan = sketch(["Mbb"])
  for name in ["Sector 10", "badli", "Sector 9", "Éden"] {
    plan.add_site(Site { ..plan.sites[1], name })
  }

  plan.add_site(Site { ..plan.sites[0], name: "ito" })
  tab = open_plan(plan)
  tab.click("Coverage")
  expect first_column(tab, "Coverage")
    == ["Alipur", "badli", "Chhawla", "Éden", "Sector 9", "Sector 10", "Bawana"]
  tab.click("Setup")
  expect first_column(tab, "Sites")
    == ["ito", "Monitor", "Alipur", "badli", "Bawana", "Chhawla", "Éden", "Sector 9", "Sector 10"]
}
