import test_tabs { css, role }
import ./pages { Figures, choose_file, figures, open_plan, running_plan, saved_plan, saved_rows }
import ./rules/sketches { sketch }

with test_tabs

test "a plan that was saved as a file can be opened after it's cleared" {
  tab = open_plan(sketch(["Ma-"]))
  tab.click("Save as a file")
  tab.click("Start over")
  tab.click("Clear every week")
  tab.click("Clear them")
  expect saved_rows(tab) == ["..."]
  choose_file(tab, tab.downloads()[0].text())
  tab.click("Replace")
  expect saved_plan(tab) == sketch(["Ma-"])
}

test "the plan is left alone if a file breaks a rule, or the answer is no" {
  tab = open_plan(sketch(["Ma"]))
  choose_file(tab, json.encode(sketch(["c"])).replace(`{"at":3}`, `{"at":9}`))
  expect tab.is_visible("That file isn't a plan that this page can read.")
  choose_file(tab, json.encode(sketch(["c"])))
  tab.click("Cancel")
  expect saved_rows(tab) == ["Ma"]
}

test "the plan can be replaced again and again, from a file or the menu" {
  tab = open_plan(sketch(["."]))
  for row in ["Ma", "Mb", "Mc"] {
    choose_file(tab, json.encode(sketch([row])))
    tab.click("Replace")
    expect saved_rows(tab) == [row]
    tab.click("Start over")
    tab.click("Start with no sensors or sites")
    tab.click("Replace")
    expect saved_rows(tab).is_empty()
  }
}

test "an empty campaign says what to do next" {
  tab = open_plan(sketch(["Ma"]))
  tab.click("Start over")
  tab.click("Start with no sensors or sites")
  tab.click("Replace")
  expect figures(tab) == Figures { every_season: "0 of 0", covered: 0, untrusted: 0, unplanned: 0 }
  for name in ["Plan", "Coverage", "Chains"] {
    tab.click(role(:tab, name))
    expect tab.has_text(role(:tabpanel), "Add one under Setup.")
  }
}

test "a file with a name that Setup would refuse is refused too, and the page says which" {
  (good, bad) = each(("S2", "s1"), ("S2", "S1 "), ("Bawana", "alipur"), ("Alipur", "Office"))
  tab = open_plan(sketch(["Ma"]))
  choose_file(tab, json.encode(sketch(["a", "b"])).replace(good, bad))
  expect tab.screen().contains("The name “{bad}” would be unclear on a moving list.")
  expect not tab.is_visible("Replace") and saved_rows(tab) == ["Ma"]
}

test "a position in a file is never rounded" {
  tab = open_plan(sketch(["Ma"]))
  choose_file(tab, json.encode(sketch(["c"])).replace("28.700000", "28.7000001"))
  expect tab.is_visible("That file isn't a plan that this page can read.")
}

const record_is_lost = "The record through week 2 will be lost."

test "each way of replacing the plan says that its record will be lost, and can be undone" {
  set_time_limit(120s)
  tab = open_plan(running_plan())
  if each(none, some("Start with no sensors or sites"), some("Load the Delhi example"))
      is some(item) {
    tab.click("Start over")
    tab.click(item)
  } else {
    choose_file(tab, json.encode(sketch(["c"])))
  }

  expect tab.has_text(css("dialog"), record_is_lost)
  tab.click("Replace")
  expect saved_plan(tab).recorded_weeks == 0
  tab.click("Undo")
  expect saved_plan(tab) == running_plan()
}
