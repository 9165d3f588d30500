import json
import test_tabs { BrowserTab, role }
import ./pages { open_plan, saved_plan }
import ./rules/sites { Site }
import ./rules/sketches { sketch }

with test_tabs

table Form    | button: Str {
  add_sensor  | "Add a sensor"
  edit_sensor | "Edit the sensor S2"
  add_site    | "Add a site"
  edit_site   | "Edit the site Chhawla"
}

type Elsewhere = edit_week | remove_sensor | remove_site

test "a dialog's edit and another tab's edit of something else are both kept" {
  set_time_limit(240s)
  is_heard = each(true, false)
  tab = open_plan(sketch(["."]))
  tab.click("Setup")
  for form in Form.all {
    for elsewhere in Elsewhere.all { expect_both_kept(tab, form, elsewhere, is_heard) }
  }
}

fn expect_both_kept(tab: BrowserTab, form: Form, elsewhere: Elsewhere, is_heard: Bool) {
  var plan = sketch(["Ma", "bc"])
  site = Site { ..plan.sites[3], name: "Koel" }
  tab.store(:unsent, "plan", json.encode(plan))
  tab.click(form.button)
  tab.type(role(:field, "Name"), "Koel")
  if form == :add_site {
    tab.type("Latitude", "28.6")
    tab.type("Longitude", "77")
  }

  match elsewhere {
    :edit_week => plan.place(1, 0, :held)
    :remove_sensor => plan.remove_sensor(0)
    :remove_site => plan.remove_site(1)
  }

  // If the change hasn't been heard of, the first try only brings the plan up to date.
  tab.store(:unsent, "plan", json.encode(plan), is_heard: is_heard)
  if not is_heard { tab.click("Save") }
  expect saved_plan(tab) == plan

  tab.click("Save")
  match form {
    :add_sensor => plan.add_sensor("Koel")
    :edit_sensor => plan.rename_sensor(plan.sensors.size - 1, "Koel")
    :add_site => plan.add_site(site)
    :edit_site => plan.replace_site(plan.sites.size - 1, site)
  }

  expect saved_plan(tab) == plan and not tab.is_visible("Save")
  if not is_heard { tab.click("Dismiss") }
}
