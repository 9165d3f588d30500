import test_tabs
import ./pages { open_plan, save_elsewhere, saved_rows }
import ./rules/sketches { sketch }

with test_tabs

test "filling plans around what's decided, says what it did, and is one step to undo" {
  tab = open_plan(sketch(["..-c....."], max_age: 8))
  tab.click("Fill unplanned weeks")
  expect saved_rows(tab) == ["Ma-ccabbb"]
  expect tab.is_visible("Filled 7 sensor-weeks.") and tab.is_disabled("Fill unplanned weeks")
  expect tab.is_visible("No neighborhood misses a season.")
  expect tab.is_visible("The plan has no untrusted readings.")
  tab.click("Undo")
  expect saved_rows(tab) == ["..-c....."]
}

test "a last week that could only be a check is left unplanned" {
  tab = open_plan(sketch(["Maa.."]))
  tab.click("Fill unplanned weeks")
  expect tab.is_visible("Filled 1 sensor-week, and found no use for 1.")
}

test "with no monitor, filling says what's missing" {
  var plan = sketch(["..."])
  plan.remove_site(0)
  tab = open_plan(plan)
  tab.click("Fill unplanned weeks")
  expect tab.is_visible("Nothing can be trusted without a monitor. Add one under Setup.")
  expect saved_rows(tab) == ["..."]
}

test "filling doesn't report another tab's change as its own work" {
  tab = open_plan(sketch(["..."]))
  save_elsewhere(tab, sketch(["......"]), is_heard: false)
  tab.click("Fill unplanned weeks")
  expect not tab.screen().contains("Filled")
  tab.click("Fill unplanned weeks")
  expect tab.is_visible("Filled 6 sensor-weeks.")
}
