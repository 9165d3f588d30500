import test_tabs { BrowserTab, css, wait }
import ./pages { cell, open_plan, saved_plan, saved_rows, send_to }
import ./rules/calendar { Span }
import ./rules/sites { Degrees, Site, Spot }
import ./rules/sketches { annex_plan, sketch }

with test_tabs

test "the map shows what each site gets in the selected week" {
  tab = open_plan(sketch(["Maa", ".a.", ".b."]))
  tab.click(cell(3, 2))
  expect tab.attribute(css(".pin.shade-covered"), "data-tip") == "Alipur"
  expect tab.attribute(css(".pin.shade-covered"), "transform") == "translate(391 222)"
  expect tab.texts(css(".pin.shade-covered")) == ["2"]
  expect tab.attribute(css(".pin.shade-untrusted"), "data-tip") == "Bawana"
  expect tab.attribute(css(".pin.shade-empty.short"), "data-tip") == "Chhawla"
  expect tab.texts(css(".named")) == ["Bawana"]
}

test "a monitor is drawn as down in just the weeks that it is" {
  tab = open_plan(annex_plan())
  for week, annex in ["shade-monitor", "shade-down", "shade-monitor"] {
    tab.click(cell(1, week + 1))
    expect tab.attribute(css(".pin[data-tip=Annex] path"), "class") == annex
    expect tab.attribute(css(".pin[data-tip=Monitor] path"), "class") == "shade-monitor"
  }

  expect tab.texts(css(".week-map ~ .legend li:has(.shade-down)")) == ["Down"]
}

test "a click on a site sends the selected sensor there" {
  tab = open_plan(sketch(["M.."]))
  tab.click(cell(1, 3))
  tab.hover(css(".pin[data-tip=Chhawla]"))
  tab.pointer_down()
  tab.pointer_up()
  expect saved_rows(tab) == ["M.c"]
}

test "a site is only drawn as short in the seasons that it misses" {
  tab = open_plan(sketch(["Maa................"]))
  expect tab.count(css(".pin.short")) == 2
  tab.click(cell(1, 19))
  expect tab.count(css(".pin.short")) == 3
}

test "dragging the zoomed map by a site doesn't send a sensor there" {
  tab = open_plan(sketch(["..."]))
  tab.click("Zoom in")
  wait(1s)
  tab.hover(css(".pin[data-tip=Chhawla]"))
  tab.pointer_down()
  tab.hover(css(".pin[data-tip=Monitor]"))
  tab.pointer_up()
  expect saved_rows(tab) == ["..."]
}

// This goes by the place on the screen, so the click lands on whatever lies on top.
fn click_middle_of(tab: BrowserTab, name: Str) {
  map = css(".week-map")
  (frame, pin) = (tab.bounding_box(map), tab.bounding_box(css(".pin[data-tip='{name}']")))
  tab.point_at(map, pin.x + pin.width / 2.0 - frame.x, pin.y + pin.height / 2.0 - frame.y)
  tab.pointer_down()
  tab.pointer_up()
}

test "a monitor gets the click though Alipur is in the same place, and Alipur can still be typed" {
  var plan = sketch(["..."])
  plan.replace_site(1, Site { ..plan.sites[1], spot: plan.sites[0].spot })
  tab = open_plan(plan)
  tab.click(cell(1, 1))
  click_middle_of(tab, "Monitor")
  expect saved_rows(tab) == ["M.."]
  send_to(tab, "Alipur")
  expect saved_rows(tab) == ["a.."]
}

test "a monitor among neighborhoods gets the click, wherever it's listed and even if it's down" {
  monitor = each(0..4)

  // The pins lie on one another, or overlap. One has a sensor, and so a name that's drawn over it.
  var plan = sketch(["..", if monitor == 1 { "bb" } else { "aa" }])
  for i in 0..plan.sites.size {
    spot = Spot { latitude: 28.6, longitude: Degrees.units(77_200_000 + i / 2 * 5_000) }
    kind: sites.Kind = if i == monitor { :monitor } else { :neighborhood }
    plan.replace_site(i, Site { ..plan.sites[i], kind, spot })
  }

  plan.set_down(monitor, Span { first: 1, last: 1 }, true)
  tab = open_plan(plan)
  for sensor in 0..2 {
    for week in 0..2 {
      tab.click(cell(sensor + 1, week + 1))
      click_middle_of(tab, plan.sites[monitor].name)
      expect saved_plan(tab).site_of(sensor, week) == monitor
    }
  }
}
