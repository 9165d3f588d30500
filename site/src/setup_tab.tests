import test_tabs { BrowserTab, css, role }
import ./pages {
  cell, first_column, open_plan, running_plan, save_elsewhere, saved_plan, saved_rows,
}
import ./rules/sites { Site }
import ./rules/sketches { sketch }

with test_tabs

table Form    | button: Str {
  add_sensor  | "Add a sensor"
  edit_sensor | "Edit the sensor S2"
  add_site    | "Add a site"
  edit_site   | "Edit the site Chhawla"
}

type Elsewhere = edit_week | remove_sensor | remove_site

test "a dialog's edit and another tab's edit of something else are both kept" {
  set_time_limit(240s)
  is_heard = each(true, false)
  tab = open_plan(sketch(["."]))
  tab.click("Setup")
  for form in Form.all {
    for elsewhere in Elsewhere.all { expect_both_kept(tab, form, elsewhere, is_heard) }
  }
}

fn expect_both_kept(tab: BrowserTab, form: Form, elsewhere: Elsewhere, is_heard: Bool) {
  var plan = sketch(["Ma", "bc"])
  site = Site { ..plan.sites[3], name: "Koel" }
  save_elsewhere(tab, plan)
  tab.click(form.button)
  tab.type(role(:field, "Name"), "Koel")
  if form == :add_site {
    tab.type("Latitude", "28.6")
    tab.type("Longitude", "77")
  }

  match elsewhere {
    :edit_week => plan.place(1, 0, :held)
    :remove_sensor => plan.remove_sensor(0)
    :remove_site => plan.remove_site(1)
  }

  // If the change hasn't been heard of, the first try only brings the plan up to date.
  save_elsewhere(tab, plan, is_heard: is_heard)
  if not is_heard { tab.click("Save") }
  expect saved_plan(tab) == plan

  tab.click("Save")
  match form {
    :add_sensor => plan.add_sensor("Koel")
    :edit_sensor => plan.rename_sensor(plan.sensors.size - 1, "Koel")
    :add_site => plan.add_site(site)
    :edit_site => plan.replace_site(plan.sites.size - 1, site)
  }

  expect saved_plan(tab) == plan and not tab.is_visible("Save")
  if not is_heard { tab.click("Dismiss") }
}

// Gives the reason, if it's refused.
fn remove(tab: BrowserTab, what: Str) -> Text? {
  tab.click("Setup")
  tab.click("Edit the {what}")
  tab.click("Remove")
  reason = try tab.texts(role(:alert)).first()
  tab.click("Cancel")
  reason
}

const site_is_kept = "This site has a recorded visit, so it can't be removed."

test "a sensor or a site with a recorded visit can't be removed until that week is reopened" {
  tab = open_plan(running_plan())
  expect remove(tab, "sensor S2") == "This sensor has a recorded visit, so it can't be removed."
  expect remove(tab, "site Bawana") == site_is_kept and saved_plan(tab) == running_plan()
  tab.click("Plan")
  tab.click(cell(1, 2))
  tab.click("Reopen from week 2")
  tab.click("Reopen")
  expect remove(tab, "site Bawana") is none and remove(tab, "sensor S2") is none
  expect remove(tab, "site Monitor") == site_is_kept and saved_rows(tab) == ["Maa."]
}

test "a site with a recorded visit keeps its kind, but may be renamed or moved" {
  tab = open_plan(running_plan())
  tab.click("Setup")
  tab.click("Edit the site Bawana")
  tab.type(css("dialog select"), "Reference monitor")
  tab.click("Save")
  expect tab.texts(role(:alert)) == ["This site has a recorded visit, so its kind can't change."]
  expect tab.value(css("dialog select")) == "neighborhood" and saved_plan(tab) == running_plan()
  tab.click("Cancel")
  tab.click("Edit the site Alipur")
  tab.type(role(:field, "Name"), "Dwarka")
  tab.type("Latitude", "28.5")
  tab.click("Save")
  expect saved_rows(tab) == ["Mdd.", "-bb."] and saved_plan(tab).sites[1].spot.latitude == 28.5
}

// A sensor's or a site's dialog has to be open.
fn save_as(tab: BrowserTab, name: Str) {
  tab.type(role(:field, "Name"), name)
  tab.click("Save")
}

test "a new sensor is held in the recorded weeks, and can be removed again" {
  tab = open_plan(running_plan())
  tab.click("Setup")
  tab.click("Add a sensor")
  save_as(tab, "S3")
  expect saved_rows(tab) == ["Maa.", "-bb.", "--.."]
  expect remove(tab, "sensor S3") is none and saved_plan(tab) == running_plan()
}

test "a notice takes the place of each Add button once the plan is full, and closes its dialog" {
  set_time_limit(120s)
  var plan = sketch(["Ma"])
  for number in 2..=39 { plan.add_sensor("S{number}") }
  for number in 5..=199 {
    plan.add_site(Site { ..plan.sites[1], name: "Site {number}" })
  }

  notices = css("small", text: "That's as many as a plan holds.")
  tab = open_plan(plan)
  tab.click("Setup")
  expect tab.count(notices) == 0
  tab.click("Add a sensor")
  save_as(tab, "Koel")
  expect tab.count(notices) == 1 and not tab.is_visible("Add a sensor")

  tab.click("Add a site")
  expect tab.is_visible("New site")
  plan = saved_plan(tab)
  plan.add_site(Site { ..plan.sites[1], name: "Site 200" })
  save_elsewhere(tab, plan)
  expect tab.count(css("dialog")) == 0
  expect tab.count(notices) == 2 and not tab.is_visible("Add a site")
  expect tab.texts(css("h2")) == ["Rules and dates", "40 sensors", "200 sites"]
}

test "sensors are listed as they were added, and sites by kind and then by name" {
  tab = open_plan(sketch(["Ma", ".b"]))
  tab.click("Setup")
  tab.click("Add a sensor")
  save_as(tab, "Koel")
  tab.click("Add a site")
  tab.click(css(".locator"))
  save_as(tab, "Badli")
  expect first_column(tab, "Sensors") == ["S1", "S2", "Koel"]
  expect first_column(tab, "Sites") == ["Monitor", "Alipur", "Badli", "Bawana", "Chhawla"]
}
