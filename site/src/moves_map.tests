import test_tabs { BrowserTab, css, open_tab }
import ./pages { cell, open_plan }
import ./rules/calendar { Span }
import ./rules/sketches { annex_plan, sketch, with_monitor_down }

with test_tabs

// A class alone doesn't show that a pin is drawn any differently, so this measures it.
fn pin_width(tab: BrowserTab, name: Str) -> F64 {
  tab.bounding_box(css(".pin[data-tip='{name}']")).width
}

test "the example's first map shows that its monitors receive sensors, and its last doesn't" {
  set_time_limit(120s)
  tab = open_tab("/")
  tab.click("Moving lists")
  tab.type("Week", "Week 1, 1 Mar 2027")
  monitors = ["ITO", "R.K. Puram", "Wazirpur"]
  expect tab.count(css(".arrival")) == 3
  for name in monitors {
    expect tab.count(css(".arrival[data-tip='{name}'] .shade-monitor")) == 1
  }

  widths = monitors.map(name => pin_width(tab, name))

  tab.type("Week", "Final collection, 28 Feb 2028")
  expect tab.count(css(".arrival")) == 0 and tab.count(css(".pin .shade-monitor")) == 3
  for i, name in monitors { expect widths[i] > pin_width(tab, name) * 1.2 }
}

test "a site of either kind stands out in just the weeks when a sensor is brought to it" {
  set_time_limit(120s)
  tab = open_plan(sketch(["MMabM", "a.bb-"]))
  tab.click("Moving lists")
  names = ["Monitor", "Alipur", "Bawana", "Chhawla"]
  tab.type("Week", "Final collection, 5 Apr 2027")
  usual = names.map(name => pin_width(tab, name))

  // The last week comes first. Sensors come from the office or a site, stay put, and leave.
  for receiving in ["Monitor", "Bawana", "Alipur Bawana", "", "Monitor Alipur"] {
    tab.click("Earlier week")
    for i, name in names {
      growth = pin_width(tab, name) / usual[i]
      expect if receiving.contains(name) { growth > 1.2 } else { (growth - 1.0).abs() < 0.01 }
    }

    // A monitor can be in a neighborhood, and the pin that's drawn later hides the other.
    expect tab.count(css(".arrival ~ .pin:not(.arrival)")) == 0
  }
}

test "a list's map draws a monitor as down in just the week that it is" {
  tab = open_plan(with_monitor_down(sketch(["MMa", ".Mb"]), 2, 2))
  tab.click("Moving lists")
  tab.type("Week", "Week 1, 1 Mar 2027")
  for shade in ["shade-monitor", "shade-down", "shade-monitor"] {
    expect tab.attribute(css(".pin[data-tip=Monitor] path"), "class") == shade
    tab.click("Later week")
  }
}

fn drawn_down(tab: BrowserTab) -> List<Text> {
  monitors: List<Text> = ["Monitor", "Annex"]
  monitors.filter(name => tab.count(css(".pin[data-tip={name}] .shade-down")) > 0)
}

test "both maps of a week draw just its Down marks, whether or not a sensor arrives there" {
  set_time_limit(120s)

  // Monitor's last mark is in a week that's cut off the campaign's end.
  var plan = with_monitor_down(annex_plan(), 2, 4)
  plan.set_down(4, Span { first: 0, last: 0 }, true)
  tab = open_plan(plan)
  expected: List<List<Text>> = [["Annex"], ["Monitor", "Annex"], ["Monitor"]]
  for week, down in expected {
    tab.click(cell(1, week + 1))
    expect drawn_down(tab) == down
  }

  tab.click("Moving lists")
  tab.type("Week", "Week 1, 1 Mar 2027")
  for down in expected {
    expect drawn_down(tab) == down
    tab.click("Later week")
  }

  expect tab.texts(css("h2"))[0].starts_with("Final collection") and drawn_down(tab).is_empty()
}
