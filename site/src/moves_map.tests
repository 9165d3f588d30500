import test_tabs { BrowserTab, css, open_tab }

with test_tabs

// A class alone doesn't show that a pin is drawn any differently, so this measures it.
fn pin_width(tab: BrowserTab, name: Str) -> F64 {
  tab.bounding_box(css(".pin[data-tip='{name}']")).width
}

test "the example's first map shows that its monitors receive sensors, and its last doesn't" {
  set_time_limit(120s)
  tab = open_tab("/")
  tab.click("Moving lists")
  tab.type("Week", "Week 1, 1 Mar 2027")
  monitors = ["ITO", "R.K. Puram", "Wazirpur"]
  expect tab.count(css(".arrival")) == 3
  for name in monitors {
    expect tab.count(css(".arrival[data-tip='{name}'] .mark-monitor")) == 1
  }

  widths = monitors.map(name => pin_width(tab, name))

  tab.type("Week", "Final collection, 28 Feb 2028")
  expect tab.count(css(".arrival")) == 0 and tab.count(css(".pin .mark-monitor")) == 3
  for i, name in monitors { expect widths[i] > pin_width(tab, name) * 1.2 }
}
