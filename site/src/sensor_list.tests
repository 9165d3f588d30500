import test_tabs { css, open_tab, role }
import ./pages { Figures, figures, first_column, open_plan, save_elsewhere, saved_plan, saved_rows }
import ./rules/sketches { sketch }

with test_tabs

test "a new sensor needs a name of its own, and a renamed one keeps its weeks" {
  tab = open_plan(sketch(["Ma"]))
  tab.click("Setup")
  tab.click("Add a sensor")
  tab.type(role(:field, "Name"), "s1")
  tab.click("Save")
  expect tab.texts(role(:alert)) == ["That name is taken."]
  tab.type(role(:field, "Name"), "Koel")
  expect tab.count(role(:alert)) == 0
  tab.click("Save")
  tab.click("Edit the sensor S1")
  tab.type(role(:field, "Name"), "s1")
  tab.click("Save")
  expect saved_plan(tab).sensors.map(it => it.name) == ["s1", "Koel"]
  expect saved_rows(tab) == ["Ma", ".."]
}

test "removing a sensor breaks the chains that ran through it, until that's undone" {
  tab = open_plan(sketch(["Ma.", ".ab"]))
  tab.click("Setup")
  tab.click("Edit the sensor S1")
  tab.click("Remove")
  expect figures(tab) == Figures { every_season: "0 of 3", covered: 0, untrusted: 2, unplanned: 1 }
  tab.click("Undo")
  expect saved_rows(tab) == ["Ma.", ".ab"]
}

test "a dialog closes if another tab removes its sensor" {
  tabs = [open_plan(sketch(["Ma", "bb"])), open_tab("/")]
  for tab in tabs {
    tab.click("Setup")
    tab.click("Edit the sensor S1")
  }

  tabs[1].click("Remove")
  expect not tabs[0].is_visible("Remove") and saved_rows(tabs[0]) == ["bb"]
}

test "a sensor's weeks at a site leave out those at the office" {
  tab = open_plan(sketch(["Ma-.b"]))
  tab.click("Setup")
  expect tab.texts(css("tr:has([aria-label='Edit the sensor S1']) td"))[..2] == ["S1", "3"]
}

test "sorted by their weeks at a site, which go by number, each row still edits its own sensor" {
  tab = open_plan(sketch(["Maaaaaaaaa", "bb"]))
  tab.click("Setup")
  tab.click(css("th button", text: "Weeks at a site"))
  expect first_column(tab, "Sensors") == ["S2", "S1"]
  tab.click("Edit the sensor S2")
  expect tab.value(role(:field, "Name")) == "S2"
}

test "a name that's being typed isn't lost when another tab changes a week" {
  tab = open_plan(sketch(["Ma"]))
  tab.click("Setup")
  tab.click("Add a sensor")
  tab.type(role(:field, "Name"), "Koel")
  save_elsewhere(tab, sketch(["Mb"]))
  expect tab.value(role(:field, "Name")) == "Koel"
}
