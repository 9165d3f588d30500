import test_tabs { BrowserTab, css }
import ./pages { cell, figures, open_plan, saved_plan }
import ./rules/sketches { sketch }

with test_tabs

fn enter(tab: BrowserTab, field: Str, text: Str) {
  tab.click("Setup")
  tab.type(css(field), text)
  tab.click(css("h1"))
}

test "the plan is judged again as each limit changes" {
  tab = open_plan(sketch(["Maaaa", ".abbb"]))
  expect figures(tab) == ["2 of 3", "5", "2", "1"]
  enter(tab, "#max-age", "4")
  expect figures(tab) == ["2 of 3", "7", "0", "1"]
  enter(tab, "#season-goal", "4")
  expect figures(tab) == ["1 of 3", "7", "0", "1"]
  enter(tab, "#max-links", "1")
  expect figures(tab) == ["1 of 3", "4", "4", "1"]
}

test "an entry that's out of range isn't saved" {
  tab = open_plan(sketch(["Ma"]))
  entries = [
    ("#max-age", "0"), ("#max-links", "7"), ("#week-count", ""), ("#start", "9999-12-31"),
    ("#start", ""),
  ]
  for (field, text) in entries {
    enter(tab, field, text)
    expect saved_plan(tab) == sketch(["Ma"])
  }
}

test "a new start moves the seasons, and a shorter campaign pulls the selection in" {
  tab = open_plan(sketch(["Maaaa"]))
  tab.click(cell(1, 5))
  enter(tab, "#start", "2027-11-22")
  enter(tab, "#week-count", "2")
  tab.click("Plan")
  expect tab.texts(css(".season")) == ["Post-monsoon", "Winter"] and tab.is_visible("S1, week 2")
}
