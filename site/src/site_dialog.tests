import test_tabs { BrowserTab, css, open_tab, role }
import ./pages {
  Figures, enter, figures, inspect, merge, open_plan, pick_merge, save_elsewhere, saved_plan,
  saved_rows,
}
import ./rules/plan { Plan }
import ./rules/sketches { annex_plan, recorded_through, sketch }

with test_tabs

fn open_dialog(plan: Plan, button: Str) -> BrowserTab {
  tab = open_plan(plan)
  tab.click("Setup")
  tab.click(button)
  tab
}

fn choices(tab: BrowserTab) -> List<Text> {
  tab.click("Merge into")
  tab.texts(css("dialog [role=menuitem]"))
}

fn decline(tab: BrowserTab) { tab.click(css("dialog.confirm button", text: "Cancel")) }

test "a site's dialog offers the others of its saved kind, in alphabetical order" {
  var plan = annex_plan()
  for name in ["Sector 10", "badli", "Sector 9", "Éden"] {
    plan.add_site(Site { ..plan.sites[1], name })
  }

  tab = open_dialog(plan, "Edit the site Bawana")
  tab.type(css("dialog select"), "Reference monitor")
  expect choices(tab) == ["Alipur", "badli", "Chhawla", "Éden", "Sector 9", "Sector 10"]
  tab.press("escape")
  tab.click("Cancel")
  tab.click("Edit the site Annex")
  expect choices(tab) == ["Monitor"]
}

test "there's no merge for a new site, or for the only one of its kind" {
  tab = open_dialog(sketch(["Mabc"]), each("Add a site", "Edit the site Monitor"))
  expect tab.is_visible("Save") and not tab.is_visible("Merge into")
}

test "a declined merge changes nothing, and an accepted one drops what was typed" {
  tab = open_dialog(sketch(["Mabc"]), "Edit the site Bawana")
  tab.type(role(:field, "Name"), "Dwarka")
  expect choices(tab) == ["Alipur", "Chhawla"]
  tab.click(css("[role=menuitem]", text: "Alipur"))
  expect tab.is_visible("Merge Bawana into Alipur?")
  decline(tab)
  expect saved_plan(tab) == sketch(["Mabc"]) and tab.is_disabled("Undo")
  expect tab.value(role(:field, "Name")) == "Dwarka"
  pick_merge(tab, "Alipur")
  tab.click(role(:button, "Merge"))
  expect tab.count(css("dialog")) == 0
  expect saved_plan(tab).sites == sketch(["."]).sites.filter(it => it.name != "Bawana")
}

test "a merge joins two sites' weeks, is one step to undo, and frees a name" {
  tab = open_plan(sketch(["Mabc"]))
  expect figures(tab) is Figures { every_season: "0 of 3", covered: 3, .. }
  merge(tab, "Bawana", "Alipur")
  expect figures(tab) is Figures { every_season: "1 of 2", covered: 3, .. }
  expect saved_rows(tab) == ["Maac"]
  merged = saved_plan(tab)

  tab.click("Moving lists")
  tab.type("Week", "Week 3, 15 Mar 2027")
  expect tab.texts(css("h2")) == ["Week 3, 15 Mar 2027: 0 moves"]
  tab.click("Later week")
  expect tab.texts(css("tbody td")).filter(it => not it.is_empty())[..3]
    == ["S1", "Alipur", "Chhawla"]

  tab.click("Undo")
  expect saved_plan(tab) == sketch(["Mabc"]) and tab.is_disabled("Undo")
  tab.click("Redo")
  expect saved_plan(tab) == merged

  tab.click("Setup")
  tab.click("Add a site")
  tab.type(role(:field, "Name"), "Bawana")
  tab.click(css(".locator"))
  tab.click("Save")
  expect saved_plan(tab).sites[3].name == "Bawana" and saved_plan(tab).sensors == merged.sensors
}

test "sensors that a merge puts at one site are compared" {
  tab = open_plan(sketch(["Maa", ".bc"]))
  expect figures(tab) is Figures { covered: 2, untrusted: 2, .. }
  merge(tab, "Bawana", "Alipur")
  expect figures(tab) is Figures { covered: 3, untrusted: 0, .. }
  tab.click("Plan")
  expect inspect(tab, 2, 3).chain
    == ["Week 1: S1 beside the monitor at Monitor", "Week 2: S2 beside S1 at Alipur"]
}

test "a week that both sites covered counts once, and one with no data keeps its mark" {
  tab = open_plan(sketch(["MaA", "Mcb"]))
  expect figures(tab).covered == 3
  merge(tab, "Alipur", "Chhawla")
  expect figures(tab).covered == 2 and saved_rows(tab) == ["McC", "Mcb"]
}

test "a merge reaches the weeks that are cut off the campaign's end" {
  tab = open_plan(sketch(["Mabb"]))
  enter(tab, "#week-count", "2")
  merge(tab, "Bawana", "Alipur")
  expect saved_rows(tab) == ["Ma"]
  enter(tab, "#week-count", "4")
  expect saved_rows(tab) == ["Maaa"]
  tab.reload()
  expect tab.texts(css(".place")) == ["Monitor", "Alipur"] and figures(tab).covered == 3
}

test "a merged monitor checks nothing in a week when either was down" {
  tab = open_plan(annex_plan())
  expect figures(tab) is Figures { covered: 3, untrusted: 0, .. }
  merge(tab, "Annex", "Monitor")
  expect saved_plan(tab).sites[0].down_weeks == [1]
  expect figures(tab) is Figures { covered: 2, untrusted: 2, .. }
  tab.click("Plan")
  expect inspect(tab, 1, 3).chain == ["Week 1: S1 beside the monitor at Monitor"]
}

test "the example's Nizamuddin can be merged into Lajpat Nagar" {
  set_time_limit(120s)
  tab = open_tab("/")
  merge(tab, "Nizamuddin", "Lajpat Nagar")
  expect figures(tab)
    == Figures { every_season: "27 of 39", covered: 532, untrusted: 24, unplanned: 120 }
}

test "a site with a recorded visit isn't merged, though another can be merged into it" {
  plan = recorded_through(sketch(["Mab"]), 2)
  tab = open_dialog(plan, "Edit the site Alipur")
  pick_merge(tab, "Bawana")
  expect tab.texts(role(:alert))
    == ["This site has a recorded visit, so it can't be merged into another."]
  expect tab.count(css("dialog.confirm")) == 0 and saved_plan(tab) == plan
  tab.click("Cancel")
  merge(tab, "Bawana", "Alipur")
  expect saved_rows(tab) == ["Maa"] and saved_plan(tab).recorded_weeks == 2
}

test "a monitor isn't merged if that would undo a recorded check" {
  var plan = annex_plan()
  plan.place(0, 0, :at(0))
  plan.record_through(1)
  tab = open_dialog(plan, "Edit the site Annex")
  pick_merge(tab, "Monitor")
  expect tab.texts(role(:alert))
    == ["This monitor was down in week 2, so merging would undo a recorded check at the other."]
  expect tab.count(css("dialog.confirm")) == 0 and saved_plan(tab) == plan
}

type Elsewhere = edit_week | record | remove_site | remove_kept

test "a merge is dropped if another tab changes the plan while the question waits" {
  set_time_limit(120s)
  var plan = sketch(["Mabc"])
  tab = open_dialog(plan, "Edit the site Bawana")
  pick_merge(tab, "Alipur")
  match each(Elsewhere.all) {
    :edit_week => plan.place(0, 3, :held)
    :record => plan.record_through(2)
    :remove_site => plan.remove_site(2)
    :remove_kept => plan.remove_site(1)
  }

  save_elsewhere(tab, plan, is_heard: each(true, false))
  tab.click(role(:button, "Merge"))
  expect saved_plan(tab) == plan and tab.is_disabled("Undo")
  expect tab.has_text(css(".toast"), "Check it, and try again.")
}
