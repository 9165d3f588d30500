import json
import test_tabs
import ./pages { open_plan, send_to }
import ./rules/sketches { sketch }

with test_tabs

// A test can't kill its browser, so this looks at where the plan is.
test "an edit is saved in the one area that outlasts a crash" {
  tab = open_plan(sketch([".."]))
  send_to(tab, "monitor")
  expect tab.stored(:unsent, "plan") == json.encode(sketch(["M."]))
}
