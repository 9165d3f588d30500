import json
import test_tabs { css, role }
import ./pages { figures, open_plan, saved_plan, saved_rows }
import ./rules/sites { Site, Spot }
import ./rules/sketches { sketch }

with test_tabs

test "a new site needs a position, which a click on the map gives" {
  tab = open_plan(sketch(["Ma"]))
  tab.click("Setup")
  tab.click("Add a site")
  tab.type(role(:field, "Name"), "Tilak Nagar")
  tab.click("Save")
  expect tab.is_visible("Click the map, or type a latitude and a longitude.")
  tab.click(css(".locator"))
  tab.click("Save")
  added = saved_plan(tab).sites[4]
  expect added.name == "Tilak Nagar" and figures(tab)[0] == "0 of 4"
  expect added.spot.km_to(Spot { latitude: 28.64, longitude: 77.1 }) < 0.3
}

test "a neighborhood that gets a monitor checks the sensors that visit it" {
  tab = open_plan(sketch(["abb"]))
  tab.click("Setup")
  tab.click("Edit the site Alipur")
  tab.type(css("dialog select"), "Reference monitor")
  tab.type("Latitude", "28.798123")
  tab.click("Save")
  spot = Spot { latitude: 28.798123, longitude: 77.2 }
  expect saved_plan(tab).sites[1] == Site { name: "Alipur", kind: :monitor, spot }
  expect figures(tab) == ["1 of 2", "2", "0", "0"]
}

test "a canceled edit is forgotten, and removing a site frees its weeks" {
  tab = open_plan(sketch(["Mab"]))
  tab.click("Setup")
  tab.click("Edit the site Bawana")
  tab.type(role(:field, "Name"), "Dwarka")
  tab.click("Cancel")
  tab.click("Edit the site Alipur")
  expect tab.value(role(:field, "Name")) == "Alipur"
  tab.click("Remove")
  expect saved_rows(tab) == ["M.b"]
}

test "a site can't be given the office's name" {
  tab = open_plan(sketch(["Ma"]))
  tab.click("Setup")
  tab.click(each("Add a site", "Edit the site Alipur"))
  tab.type(role(:field, "Name"), "office")
  tab.click("Save")
  expect tab.texts(role(:alert)) == ["The moving lists use that name for the campaign's office."]
  expect saved_plan(tab) == sketch(["Ma"])
}

test "a dialog doesn't save over another tab's edit of the same site" {
  var plan = sketch(["Ma"])
  tab = open_plan(plan)
  tab.click("Setup")
  tab.click("Edit the site Alipur")
  plan.replace_site(1, Site { ..plan.sites[1], kind: :monitor })
  tab.store(:unsent, "plan", json.encode(plan), is_heard: false)
  tab.click("Save")
  expect not tab.is_visible("Save") and saved_plan(tab) == plan
}
