import test_tabs { css, open_tab }
import ./pages { Figures, cell, figures, open_plan, selected_count }
import ./rules/sketches { sketch, with_monitor_down }

with test_tabs

test "the board shows each stay once, and says how each week is trusted" {
  tab = open_plan(sketch(["Maaab", "-acc."]))
  expect tab.texts(css(".place"))
    == ["Monitor", "Alipur", "Bawana", "Held at the office", "Alipur", "Chhawla"]
  expect tab.texts(css(".week")) == ["1 1 Mar", "2 8 Mar", "3 15 Mar", "4 22 Mar", "5 29 Mar"]
  expect tab.name_of(cell(1, 4)) == "S1, week 4: Alipur. Trusted directly"
  expect tab.name_of(cell(1, 5)) == "S1, week 5: Bawana. Not trusted"
  expect tab.name_of(cell(2, 3)) == "S2, week 3: Chhawla. Trusted through another sensor"
  expect tab.count(css(".cell.shade-relayed")) == 3 and tab.count(css(".cell.shade-untrusted")) == 1
}

test "the figures count a shared week once, and leave out the monitor" {
  tab = open_plan(sketch(["Maaabb", "-acc.-"]))
  expect figures(tab) == Figures { every_season: "2 of 3", covered: 5, untrusted: 2, unplanned: 1 }
}

test "a drag selects a block, and ends even if it's let go off the board" {
  tab = open_plan(sketch(["Maaab", "-acc."]))
  tab.hover(cell(1, 2))
  tab.pointer_down()
  tab.hover(cell(2, 4))
  tab.hover(css("h1"))
  tab.pointer_up()
  tab.hover(cell(1, 5))
  expect selected_count(tab) == 6
}

test "a double click selects a stay, and the keys move and stop at the edges" {
  tab = open_plan(sketch(["Maaab", "-acc."]))
  tab.double_click(cell(1, 3))
  expect selected_count(tab) == 3
  for key in ["left", "left", "down", "down", "shift+right"] {
    tab.press_in("Sensors by week", key)
  }

  expect selected_count(tab) == 2 and tab.is_visible("S2, week 2")
}

test "a tap selects a week, and a touch that turns into a scroll doesn't" {
  tab = open_plan(sketch(["Maa"]))
  tab.tap(cell(1, 2))
  tab.finger_down(cell(1, 3), 5.0, 5.0)
  tab.cancel_touch()
  expect tab.is_visible("S1, week 2") and selected_count(tab) == 1
}

test "each week has its own color, and the untrusted ones are listed and counted" {
  tab = open_plan(sketch(["Maaab", "ca-c."]))
  colors: List<Text> = [
    "monitor direct direct direct untrusted",
    "untrusted relayed held relayed unplanned",
  ]
  for sensor, row in colors {
    for week, shade in row.words().list() {
      expect tab.count(css("#cell-{sensor}-{week}.shade-{shade}")) == 1
    }
  }

  expect tab.texts(css(".lapses li"))
    == ["S2 at Chhawla, week 1 Not checked yet", "S1 at Bawana, week 5 Check too old"]
  expect figures(tab).untrusted == 2
}

test "a week with no data is shown at its site, and is neither covered nor untrusted" {
  tab = open_plan(sketch(["MaAa"]))
  expect tab.texts(css(".place")) == ["Monitor", "Alipur", "No data Alipur", "Alipur"]
  expect tab.name_of(cell(1, 3)) == "S1, week 3: Alipur. No data"
  expect tab.count(css(".cell.shade-no_data")) == 1
  expect figures(tab) == Figures { every_season: "1 of 3", covered: 2, untrusted: 0, unplanned: 0 }
}

test "a monitor's Down marks are shown in their own weeks, whether or not a sensor is there" {
  tab = open_plan(with_monitor_down(with_monitor_down(sketch(["MMaaa"]), 2, 2), 4, 5))
  expect tab.texts(css(".place")) == ["Monitor", "Down Monitor", "Alipur"]
  expect tab.name_of(cell(1, 2)) == "S1, week 2: Monitor, which is down. Trusted directly"
  expect tab.texts(css(".monitor")) == ["Monitor Down Down"]
  expect tab.name_of(css(".down:last-child")) == "Monitor is down in weeks 4–5"
  (drawn, first) = (tab.bounding_box(css(".down:last-child")), tab.bounding_box(cell(1, 4)))
  expect (drawn.x - first.x).abs() < 2.0 and (drawn.width - 2.0 * first.width).abs() < 3.0
}

test "the example's board scrolls sideways unless it's fitted, which lasts until a reload" {
  set_time_limit(120s)
  tab = open_tab("/")
  tab.resize(1400, 900)
  expect tab.overflows_horizontally(css("#board"))
  tab.click("Fit all weeks")
  expect not tab.overflows_horizontally(css("#board"))
  tab.click("Setup")
  tab.click("Plan")
  expect not tab.overflows_horizontally(css("#board"))
  tab.reload()
  expect tab.overflows_horizontally(css("#board"))
}
