import json
import test_tabs { BrowserTab, css, open_blank_tab, role, wait }
import ./pages {
  Figures, cell, figures, open_plan, running_plan, save_elsewhere, saved_plan, saved_rows,
  select_weeks, send_to,
}
import ./rules/sketches { recorded_through, sketch, with_monitor_down }

with test_tabs

const question = "Week 2 isn't over yet. Record it anyway?"
const refusal = "Week 2 is recorded. Reopen it to change it."

fn record_two_weeks(tab: BrowserTab) {
  tab.click(cell(1, 2))
  tab.click("Record through week 2")
}

test "recording asks first until the week is over, by the coordinator's own date" {
  // The clock starts at 14:30 on 1 March in Delhi. These are 23:30 on the 14th, and an hour later.
  (hours, asks) = each((13 * 24 + 9, true), (13 * 24 + 10, false))
  tab = open_blank_tab()
  tab.set_time_zone("Asia/Kolkata")
  tab.store(:local, "plan", json.encode(sketch(["Maa.", ".bb."])))
  tab.visit("/")
  wait(1h * hours)
  record_two_weeks(tab)
  expect tab.is_visible(question) == asks
  if asks { tab.click(role(:button, "Record")) }
  expect saved_plan(tab) == running_plan() and saved_rows(tab) == ["Maa.", "-bb."]
  expect figures(tab) == Figures { every_season: "1 of 3", covered: 2, untrusted: 2, unplanned: 2 }
  expect tab.is_visible("Recorded through week 2.")
}

test "recording and reopening can be declined, and each is one step to undo" {
  tab = open_plan(sketch(["Maa.", ".bb."]))
  record_two_weeks(tab)
  tab.click("Cancel")
  expect tab.is_visible("Nothing is recorded.") and tab.is_disabled("Undo")
  record_two_weeks(tab)
  tab.click(role(:button, "Record"))
  for answer in ["Cancel", "Reopen"] {
    expect saved_plan(tab) == running_plan()
    tab.click("Reopen from week 2")
    tab.click(answer)
  }

  expect saved_plan(tab) == recorded_through(sketch(["Maa.", "-bb."]), 1)
  tab.click("Undo")
  expect saved_plan(tab) == running_plan()
  tab.click("Undo")
  expect saved_plan(tab) == sketch(["Maa.", ".bb."]) and tab.is_disabled("Undo")
  tab.click("Redo")
  expect saved_plan(tab) == running_plan()
}

test "the board shows where the record ends, and a recorded visit has no warning" {
  tab = open_plan(sketch(["Maa.", ".bb."]))
  tab.click(cell(1, 1))
  expect tab.count(css(".stake")) == 1 and tab.count(css(".record-end")) == 0
  save_elsewhere(tab, running_plan())
  expect tab.count(css(".stake")) == 0
  expect tab.texts(css(".week.recorded")) == ["1 1 Mar", "2 8 Mar"]
  expect tab.name_of(cell(1, 2)) == "S1, week 2: Alipur. Trusted directly. Recorded"
  expect tab.name_of(cell(1, 3)) == "S1, week 3: Alipur. Trusted directly"
  expect (tab.bounding_box(css(".record-end")).x - tab.bounding_box(cell(1, 3)).x).abs() < 2.0
}

test "no edit of a range with a recorded week changes any of it" {
  plan = recorded_through(with_monitor_down(sketch(["MaaB", ".bb."]), 4, 4), 2)
  tab = open_plan(plan)
  select_weeks(tab, 1, 2, 4)
  for button in ["Clear", "Mark No data", "Remove No data", "Mark Down", "Remove Down"] {
    tab.click(button)
    expect tab.is_visible(refusal) and saved_plan(tab) == plan
    tab.click("Dismiss")
  }

  select_weeks(tab, 1, 2, 3)
  send_to(tab, "bawana")
  expect tab.is_visible(refusal) and saved_plan(tab) == plan and tab.is_disabled("Undo")
}

test "the refusal names the earliest recorded week, wherever the cursor is" {
  tab = open_plan(running_plan())
  tab.click(cell(1, 1))
  for key in ["shift+right", "shift+right", "delete"] { tab.press(key) }

  expect tab.is_visible("Week 1 is recorded. Reopen it to change it.")
}

test "both ways of clearing leave the record, and its untrusted reading stays listed" {
  tab = open_plan(running_plan())
  tab.click("Clear these weeks")
  expect saved_rows(tab) == ["Maa.", "-b.."] and figures(tab).untrusted == 1
  expect tab.texts(css(".lapses li")) == ["S2 at Bawana, week 2 Not checked yet"]
  expect tab.is_disabled("Clear these weeks")
  tab.click("Start over")
  tab.click("Clear every week")
  tab.click("Clear them")
  expect saved_rows(tab) == ["Ma..", "-b.."]
}

test "a record can be reopened after its last sensor is removed" {
  var plan = recorded_through(sketch(["."]), 1)
  plan.remove_sensor(0)
  tab = open_plan(plan)
  tab.click("Reopen from week 1")
  tab.click("Reopen")
  expect saved_plan(tab).recorded_weeks == 0
}
