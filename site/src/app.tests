import test_tabs { css, open_tab, role }
import ./pages { cell, figures, open_plan, saved_rows, send_to }
import ./rules/sketches { sketch }

with test_tabs

test "the help gives this plan's limits" {
  tab = open_plan(sketch(["Ma"], max_age: 5, max_links: 1))
  tab.click("How it works")
  expect tab.has_text(css(".limits"), "at most 1 link, begun at most 5 weeks before")
  tab.click("Close")
  expect tab.count(css(".limits")) == 0
}

test "the example can be mended by clearing its lapses and filling the gaps" {
  set_time_limit(120s)
  tab = open_tab("/")
  covered = figures(tab)[1]
  tab.click("Clear these weeks")
  expect figures(tab)[1..3] == [covered, "0"]
  tab.click("Fill unplanned weeks")
  expect figures(tab)[0] == "40 of 40" and figures(tab)[2] == "0"
}

test "every tab fits a phone, with its panels one above another" {
  set_time_limit(120s)
  tab = open_plan(sketch(["Maaabbbbcc", ".abbbb--.."]))
  tab.resize(360, 740)
  for name in ["Plan", "Coverage", "Moving lists", "Chains", "Setup"] {
    tab.click(role(:tab, name))
    expect not tab.overflows_horizontally(css("html"))
    expect tab.bounding_boxes(css(".panel")).all(box => box.width > 300.0)
  }
}

test "random use never breaks the page" {
  set_time_limit(240s)
  tab = open_plan(sketch(["Maab", "ca-."]))
  tab.click(role(:tab, each("Plan", "Moving lists", "Setup")))
  tab.run_random_steps(40)
}
