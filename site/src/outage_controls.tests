import test_tabs { BrowserTab, css, open_tab, role }
import ./pages {
  Figures, cell, figures, inspect, open_plan, pick_merge, saved_plan, saved_rows, select_weeks,
  send_to,
}
import ./rules/plan { Plan }
import ./rules/sites { Site }
import ./rules/sketches { annex_plan, sketch, with_monitor_down }

with test_tabs

fn open_with_no_data(sensor: Int, week: Int) -> BrowserTab {
  tab = open_plan(sketch(["Maaaa", ".abb."]))
  expect figures(tab) is Figures { covered: 5, untrusted: 1, .. }
  tab.click(cell(sensor, week))
  tab.click("Mark No data")
  tab
}

test "no data in the sensor that vouches breaks the comparison, and its own chain still ages" {
  tab = open_with_no_data(1, 2)
  expect figures(tab) is Figures { covered: 2, untrusted: 4, .. }
  expect saved_rows(tab) == ["MAaaa", ".abb."]
  expect inspect(tab, 2, 3).verdict == "Not checked yet"
    and inspect(tab, 1, 5).verdict == "Check too old"
  tab.click("Clear these weeks")
  expect saved_rows(tab) == ["MAaa.", "....."]
}

test "no data in the sensor that's vouched for breaks the comparison too" {
  tab = open_with_no_data(2, 2)
  expect figures(tab) is Figures { covered: 3, untrusted: 3, .. }
  expect saved_rows(tab) == ["Maaaa", ".Abb."]
  tab.click("Clear these weeks")
  expect saved_rows(tab) == ["Maaa.", ".A..."]
}

test "no data at the monitor leaves nothing covered" {
  tab = open_with_no_data(1, 1)
  expect figures(tab) is Figures { covered: 0, untrusted: 7, .. }
  expect saved_rows(tab) == ["Waaaa", ".abb."]
  tab.click("Clear these weeks")
  expect saved_rows(tab) == ["W....", "....."]
}

test "No data marks just the weeks at a site, and setting or removing it is one step to undo" {
  tab = open_plan(sketch(["Ma-.b"]))
  select_weeks(tab, 1, 3, 4)
  tab.click("Mark No data")
  expect tab.is_visible("None of the selected weeks is at a site.") and tab.is_disabled("Undo")
  select_weeks(tab, 1, 2, 5)
  expect tab.is_disabled("Remove No data")
  tab.click("Mark No data")
  tab.click("Remove No data")
  expect saved_rows(tab) == ["Ma-.b"]
  tab.click("Undo")
  expect saved_rows(tab) == ["MA-.B"]
  tab.click("Undo")
  expect saved_rows(tab) == ["Ma-.b"] and tab.is_disabled("Undo")
}

test "sending or clearing a week removes its mark" {
  tab = open_plan(sketch(["MAA"]))
  tab.click(cell(1, 2))
  send_to(tab, "alipur")
  tab.click(cell(1, 3))
  tab.press("delete")
  expect saved_rows(tab) == ["Ma."]
}

test "sensors at a monitor that's down are still compared with each other" {
  tab = open_plan(sketch(["MMa", ".Mb"]))
  tab.click(cell(2, 2))
  tab.click("Mark Down")
  expect figures(tab) is Figures { covered: 2, untrusted: 0, .. }
  expect saved_rows(tab) == ["MMa", ".Mb"]
  expect tab.texts(css(".steps li"))
    == ["Week 1: S1 beside the monitor at Monitor", "Week 2: S2 beside S1 at Monitor"]
  tab.click("Moving lists")
  tab.type("Week", "Week 2, 8 Mar 2027")
  expect tab.texts(css("tbody td")).filter(it => not it.is_empty())
    == ["S2", "Office", "Monitor", "The monitor is down. Set it beside S1", "–"]

  tab.click("Plan")
  select_weeks(tab, 1, 1, 2)
  tab.click("Mark Down")
  expect figures(tab) is Figures { covered: 0, untrusted: 5, .. }
  tab.click("Undo")
  expect saved_plan(tab) == with_monitor_down(sketch(["MMa", ".Mb"]), 2, 2)
}

test "filling leaves a week unplanned if the only monitor is down" {
  tab = open_plan(sketch(["..."]))
  tab.click("Mark Down")
  tab.click("Fill unplanned weeks")
  expect saved_rows(tab) == [".Ma"]
}

test "the monitor to mark is the one that was last chosen in the menu, or else the first" {
  var plan = sketch(["Mac"])
  plan.replace_site(3, Site { ..plan.sites[3], kind: :monitor })
  tab = open_plan(plan)
  for week in [3, 2] {
    tab.click(cell(1, week))
    tab.click("Mark Down")
  }

  tab.type("Monitor to mark", "Chhawla")
  expect tab.is_disabled("Remove Down")
  tab.click("Mark Down")
  expect saved_plan(tab).sites.map(it => it.down_weeks) == [[1, 2], [], [], [1]]
}

test "a monitor keeps its marks under a new name, and loses them as a neighborhood" {
  tab = open_plan(with_monitor_down(sketch(["Ma"]), 1, 2))
  tab.click("Setup")
  tab.click("Edit the site Monitor")
  tab.type(role(:field, "Name"), "ITO")
  tab.click("Save")
  expect saved_plan(tab).sites[0].down_weeks == [0, 1]
  tab.click("Edit the site ITO")
  tab.type(css("dialog select"), "Neighborhood")
  tab.click("Save")
  tab.click("Plan")
  expect saved_plan(tab).sites[0].down_weeks.is_empty() and not tab.is_visible("Mark Down")
}

test "a week's outage at Wazirpur costs the example 38 covered weeks, until it's removed" {
  set_time_limit(240s)
  tab = open_tab("/")
  expect figures(tab) is Figures { covered: 539, untrusted: 30, .. }
  tab.click(cell(4, 6))
  tab.type("Monitor to mark", "Wazirpur")
  tab.click("Mark Down")
  expect figures(tab) is Figures { covered: 501, untrusted: 70, .. }
  tab.reload()
  expect figures(tab) is Figures { covered: 501, untrusted: 70, .. }
  tab.click(cell(1, 6))
  tab.type("Monitor to mark", "Wazirpur")
  tab.click("Remove Down")
  expect figures(tab) is Figures { covered: 539, untrusted: 30, .. }
}

fn down_weeks(tab: BrowserTab) -> List<List<Size>> {
  saved_plan(tab).sites.filter(it => it.kind == :monitor).map(it => it.down_weeks)
}

test "R.K. Puram is marked in the example, though the selected weeks cross a visit to Wazirpur" {
  set_time_limit(240s)
  tab = open_tab("/")
  tab.type("Monitor to mark", "R.K. Puram")
  if each(true, false) {
    tab.hover(cell(2, 4))
    tab.pointer_down()
    for week in 5..=9 { tab.hover(cell(2, week)) }
    tab.pointer_up()
  } else {
    tab.click(cell(2, 4))
    for _ in 5..=9 { tab.press("shift+right") }
  }

  tab.click("Mark Down")
  expect down_weeks(tab) == [[], [3, 4, 5, 6, 7, 8], []]
  expect figures(tab) is Figures { covered: 531, untrusted: 38, .. }

  tab.click(cell(2, 6))
  expect tab.name_of(cell(2, 6)).starts_with("Bulbul, week 6: Wazirpur.")
  expect tab.value("Monitor to mark") == "R.K. Puram"
  tab.click("Remove Down")
  expect down_weeks(tab) == [[], [3, 4, 6, 7, 8], []]
}

// The ways to change which weeks are selected.
type Gesture = click | double_click | drag | arrows | shift_arrows | lengthen | lapse | chains_tab

fn select_from(tab: BrowserTab, sensor: Int, week: Int, gesture: Gesture) {
  tab.click(cell(sensor, week))
  match gesture {
    :click => {}
    :double_click => tab.double_click(cell(sensor, week))
    :drag => {
      tab.pointer_down()
      tab.hover(cell(2, 3))
      tab.pointer_up()
    }
    :arrows => for key in ["right", "down"] { tab.press(key) }
    :shift_arrows => for key in ["shift+left", "shift+up"] { tab.press(key) }
    :lengthen => if week < 4 { tab.click("One week more") }
    :lapse => tab.click(css(".lapses li:first-child button"))
    :chains_tab => {
      tab.click(role(:tab, "Chains"))
      tab.click(role(:button, "S2"))
      tab.click(role(:tab, "Plan"))
    }
  }
}

// Monitor, Bawana and Chhawla are monitors, and each sensor visits all three.
fn three_monitors() -> Plan {
  var plan = sketch(["aMbc", "bcMM"])
  for site in [2, 3] {
    plan.replace_site(site, Site { ..plan.sites[site], kind: :monitor })
  }

  plan
}

test "Mark Down and Remove Down act on the chosen monitor, however the weeks are selected" {
  set_time_limit(240s)
  gesture = each(Gesture.all)
  tab = open_plan(three_monitors())
  tab.type("Monitor to mark", "Bawana")
  for sensor in 1..=2 {
    for week in 1..=4 {
      select_from(tab, sensor, week, gesture)
      selected = List
        .filled_by(4, it => Size(it))
        .filter(it => tab.count(css(".cell[id$='-{it}'][aria-selected=true]")) > 0)
      tab.click("Mark Down")
      expect down_weeks(tab) == [[], selected, []]
      tab.click("Remove Down")
      expect saved_plan(tab) == three_monitors()
    }
  }
}

test "the choice of monitor outlasts a visit to Setup, even if it's renamed or moved there" {
  (field, typed, name) = each(("Name", "ITO", "ITO"), ("Latitude", "28.5", "Chhawla"))
  tab = open_plan(three_monitors())
  tab.type("Monitor to mark", "Chhawla")
  tab.click("Setup")
  tab.click("Edit the site Chhawla")
  tab.type(role(:field, field), typed)
  tab.click("Save")
  tab.click("Plan")
  expect tab.value("Monitor to mark") == name
}

test "the menu falls back to the first monitor while the chosen one is gone, and after a reload" {
  tab = open_plan(annex_plan())
  tab.type("Monitor to mark", "Annex")
  tab.click("Setup")
  tab.click("Edit the site Annex")
  pick_merge(tab, "Monitor")
  expect tab.is_visible(
    "Annex will be removed, and Monitor will get its visits. It will be down in each week that either was."
  )
  tab.click(role(:button, "Merge"))
  tab.click("Plan")
  expect tab.value("Monitor to mark") == "Monitor"
  tab.click("Undo")
  expect tab.value("Monitor to mark") == "Annex"
  tab.reload()
  expect tab.value("Monitor to mark") == "Monitor"
}
