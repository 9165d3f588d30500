import test_tabs
import ./pages { Figures, cell, figures, open_plan, saved_rows, send_to }
import ./rules/sketches { sketch }
import ./rules/sites

with test_tabs

test "a check at the monitor makes the later weeks count, and is still there after a reload" {
  tab = open_plan(sketch([".aab"]))
  expect figures(tab) == Figures { every_season: "0 of 3", covered: 0, untrusted: 3, unplanned: 1 }
  tab.click(cell(1, 1))
  send_to(tab, "mon")
  tab.reload()
  expect figures(tab) == Figures { every_season: "1 of 3", covered: 3, untrusted: 0, unplanned: 0 }
}

test "a block is sent in one step, which replaces what was there" {
  tab = open_plan(sketch(["Maaa", "....", "cccc"]))
  tab.click(cell(1, 2))
  tab.press("shift+down")
  tab.click("One week more")
  expect tab.is_visible("Send 2 sensors for weeks 2–3")
  send_to(tab, "bawana")
  send_to(tab, "bawana")
  expect saved_rows(tab) == ["Mbba", ".bb.", "cccc"]
  tab.click("Undo")
  expect saved_rows(tab) == ["Maaa", "....", "cccc"] and tab.is_disabled("Undo")
  tab.click("Redo")
  tab.click("One week fewer")
  tab.click("Clear")
  expect saved_rows(tab) == ["M.ba", "..b.", "cccc"]
}

test "a row can be planned with the keys alone" {
  tab = open_plan(sketch(["...."]))
  tab.focus("Sensors by week")
  for key in "m enter right c h enter right h o l enter right b enter delete".split(' ') {
    tab.press(key)
  }

  expect saved_rows(tab) == ["Mc-."]
  tab.press("ctrl+z")
  expect saved_rows(tab) == ["Mc-b"]
}

test "a search that finds nothing, or is abandoned, changes nothing" {
  tab = open_plan(sketch(["Ma"]))
  send_to(tab, "Mumbai")
  tab.type("Send to", "baw")
  tab.press("escape")
  expect saved_rows(tab) == ["Ma"]
    and tab.value("Send to") == ""
    and tab.is_focused("Sensors by week")
}

test "Enter picks a name that starts with what's typed, before one that only has it" {
  tab = open_plan(sketch([".."]))
  send_to(tab, "h")
  expect saved_rows(tab) == ["-."]
}

test "Enter picks the site whose whole name is typed, before one with a longer name" {
  var plan = sketch([".."])
  plan.replace_site(0, sites.Site { ..plan.sites[0], name: "Alipur DPCC" })
  tab = open_plan(plan)
  send_to(tab, "Alipur")
  expect saved_rows(tab) == ["a."]
}
