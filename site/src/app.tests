import test_tabs { css, role }
import ./pages { open_plan }
import ./rules/sketches { sketch }

with test_tabs

test "the help gives this plan's limits" {
  tab = open_plan(sketch(["Ma"], max_age: 5, max_links: 1))
  tab.click("How it works")
  expect tab.has_text(css(".limits"), "at most 1 link, begun at most 5 weeks before")
  tab.click("Close")
  expect tab.count(css(".limits")) == 0
}
