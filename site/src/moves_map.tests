import test_tabs { BrowserTab, css, open_tab }
import ./pages { open_plan }
import ./rules/sketches { sketch, with_monitor_down }

with test_tabs

// A class alone doesn't show that a pin is drawn any differently, so this measures it.
fn pin_width(tab: BrowserTab, name: Str) -> F64 {
  tab.bounding_box(css(".pin[data-tip='{name}']")).width
}

test "the example's first map shows that its monitors receive sensors, and its last doesn't" {
  set_time_limit(120s)
  tab = open_tab("/")
  tab.click("Moving lists")
  tab.type("Week", "Week 1, 1 Mar 2027")
  monitors = ["ITO", "R.K. Puram", "Wazirpur"]
  expect tab.count(css(".arrival")) == 3
  for name in monitors {
    expect tab.count(css(".arrival[data-tip='{name}'] .mark-monitor")) == 1
  }

  widths = monitors.map(name => pin_width(tab, name))

  tab.type("Week", "Final collection, 28 Feb 2028")
  expect tab.count(css(".arrival")) == 0 and tab.count(css(".pin .mark-monitor")) == 3
  for i, name in monitors { expect widths[i] > pin_width(tab, name) * 1.2 }
}

test "a site of either kind stands out in just the weeks when a sensor is brought to it" {
  set_time_limit(120s)
  tab = open_plan(sketch(["MMabM", "a.bb-"]))
  tab.click("Moving lists")
  names = ["Monitor", "Alipur", "Bawana", "Chhawla"]
  tab.type("Week", "Final collection, 5 Apr 2027")
  usual = names.map(name => pin_width(tab, name))

  // The last week comes first. Sensors come from the office or a site, stay put, and leave.
  for receiving in ["Monitor", "Bawana", "Alipur Bawana", "", "Monitor Alipur"] {
    tab.click("Earlier week")
    for i, name in names {
      growth = pin_width(tab, name) / usual[i]
      expect if receiving.contains(name) { growth > 1.2 } else { (growth - 1.0).abs() < 0.01 }
    }

    // A monitor can be in a neighborhood, and the pin that's drawn later hides the other.
    expect tab.count(css(".arrival ~ .pin:not(.arrival)")) == 0
  }
}

test "a list's map draws a monitor as down in just the week that it is" {
  tab = open_plan(with_monitor_down(sketch(["MMa", ".Mb"]), 2, 2))
  tab.click("Moving lists")
  tab.type("Week", "Week 1, 1 Mar 2027")
  for mark in ["mark-monitor", "mark-down", "mark-monitor"] {
    expect tab.attribute(css(".pin[data-tip=Monitor] path"), "class") == mark
    tab.click("Later week")
  }
}
