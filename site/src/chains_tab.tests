import csv
import test_tabs { BrowserTab, css, wait }
import ./pages { cell, choose_file, open_plan, running_plan }
import ./rules/sketches { sketch }

with test_tabs

fn open_second_sensor() -> BrowserTab {
  tab = open_plan(sketch(["Ma-....", "cabbbMc"]))
  tab.click("Chains")
  tab.click("S2")
  tab
}

test "a sensor's table has a row for each chain that it rests on" {
  tab = open_second_sensor()
  expect tab.texts(css("h2")) == ["S2 is trusted in 5 of 7 weeks"]
  expect tab.texts(css("tr:has(.badge) td:first-child"))
    == ["week 1", "weeks 2–4", "week 5", "weeks 6–7"]
  expect tab.texts(css("td .badge")) == ["Not checked yet", "Trusted", "Check too old", "Trusted"]
  expect tab.is_visible("Alipur → Bawana")
  expect tab.texts(css(".steps li")).last() == "Week 6: S2 beside the monitor at Monitor"
}

test "the diagram runs each chain from the monitors' lane to the sensor's" {
  tab = open_second_sensor()
  expect tab.texts(css(".lane")) == ["Monitors", "S1", "S2"]
  expect tab.count(css("rect.shade-relayed")) == 3 and tab.count(css("rect.shade-direct")) == 2

  // A week is 170 wide, so the middles of the first two are at 195 and 365.
  expect tab.count(css(".descent")) == 2
  expect tab.attribute(css(".descent:first-of-type"), "d") == "M195 20 H195 V60 H365 V100"
}

test "the spreadsheet has the chain for every week at a site" {
  tab = open_second_sensor()
  tab.click("All sensors (CSV)")
  rows = csv.rows(tab.downloads()[0].text(), ',')
  chain = "Week 1: S1 beside the monitor at Monitor → Week 2: S2 beside S1 at Alipur"
  expect rows.size == 1 + 2 + 7
  expect rows[3] == ["S2", "1", "2027-03-01", "Chhawla", "Not checked yet", "", "Planned"]
  expect rows[6] == ["S2", "4", "2027-03-22", "Bawana", "Trusted", chain, "Planned"]
  expect rows[7] == ["S2", "5", "2027-03-29", "Bawana", "Check too old", chain, "Planned"]
}

test "the tab says that its chains are only planned, on screen and on paper" {
  tab = open_plan(sketch(["Ma"]))
  tab.click("Chains")
  for is_printing in [false, true] {
    tab.set_printing(is_printing)
    expect tab.is_visible("Print") != is_printing
    expect tab.is_visible("These chains follow the plan. They don't show which visits took place.")
  }
}

test "every row of the spreadsheet says that it's planned, even once its week is over" {
  tab = open_plan(sketch(["Ma"]))
  wait(24h * each(0, 10, 400))
  tab.reload()
  tab.click("Chains")
  tab.click("All sensors (CSV)")
  expect tab.downloads()[0].body.starts_with("\u{feff}")
  expect tab.downloads()[0].text().lines() == [
    "Sensor,Week,Date,Site,Verdict,Chain,Status",
    "S1,1,2027-03-01,Monitor,Trusted,Week 1: S1 beside the monitor at Monitor,Planned",
    "S1,2,2027-03-08,Alipur,Trusted,Week 1: S1 beside the monitor at Monitor,Planned",
  ]
}

test "a week with no data has a row of its own, with no chain" {
  tab = open_plan(sketch(["MAa"]))
  tab.click("Chains")
  expect tab.texts(css("h2")) == ["S1 is trusted in 2 of 3 weeks"]
  expect tab.texts(css("td .badge")) == ["Trusted", "No data", "Trusted"]
  expect tab.count(css(".steps")) == 2 and tab.count(css("rect.shade-no_data")) == 1
}

test "the tab says where the record ends, on screen and on paper" {
  tab = open_plan(running_plan())
  tab.click("Chains")
  for is_printing in [false, true] {
    tab.set_printing(is_printing)
    expect tab.texts(css("section > p"))
      == ["Recorded through week 2. Any later weeks follow the plan."]
  }
}

test "the spreadsheet has the record and the marks, after a reload and from a saved file" {
  tab = open_plan(running_plan())
  tab.click(cell(2, 3))
  tab.click("Mark No data")
  if each(true, false) {
    tab.reload()
  } else {
    tab.click("Save as a file")
    tab.click("Start over")
    tab.click("Start with no sensors or sites")
    tab.click("Replace")
    choose_file(tab, tab.downloads()[0].text())
    tab.click("Replace")
  }

  tab.click("Chains")
  tab.click("All sensors (CSV)")
  sheet = tab.downloads().last() else panic("nothing was downloaded")
  expect sheet.text().lines() == [
    "Sensor,Week,Date,Site,Verdict,Chain,Status",
    "S1,1,2027-03-01,Monitor,Trusted,Week 1: S1 beside the monitor at Monitor,Recorded",
    "S1,2,2027-03-08,Alipur,Trusted,Week 1: S1 beside the monitor at Monitor,Recorded",
    "S1,3,2027-03-15,Alipur,Trusted,Week 1: S1 beside the monitor at Monitor,Planned",
    "S2,2,2027-03-08,Bawana,Not checked yet,,Recorded",
    "S2,3,2027-03-15,Bawana,No data,,Planned",
  ]
}
