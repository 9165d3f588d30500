import json
import test_tabs { css, open_tab }
import ./pages { cell, open_left_over, open_plan, save_elsewhere, saved_rows, send_to }
import ./rules/sketches { sketch }

with test_tabs

// A test can't kill its browser, so this looks at where the plan is.
test "an edit is saved in the one area that outlasts a crash" {
  tab = open_plan(sketch([".."]))
  send_to(tab, "monitor")
  expect tab.stored(:unsent, "plan") == json.encode(sketch(["M."]))
}

test "a plan that an earlier version saved opens, and doesn't come back over later edits" {
  tab = open_left_over(sketch([".-"]))
  send_to(tab, "monitor")
  tab.reload()
  expect tab.texts(css(".place")) == ["Monitor", "Held at the office"]
}

test "the browser asks before the page is left, just while it has edits that aren't saved" {
  has_room_again = each(false, true)
  tab = open_plan(sketch([".."]))
  tab.set_storage_full(true)
  send_to(tab, "monitor")
  tab.set_storage_full(not has_room_again)
  send_to(tab, "alipur")
  tab.reload()
  expect tab.browser_messages().has("Leave site?") == not has_room_again
}

test "edits add up even when the browser can't save them" {
  has_saved_before = each(true, false)
  tab = if has_saved_before { open_plan(sketch([".."])) } else { open_left_over(sketch([".."])) }
  tab.set_storage_full(true)
  send_to(tab, "monitor")
  tab.click(cell(1, 2))
  send_to(tab, "alipur")
  expect tab.texts(css(".place")) == ["Monitor", "Alipur"]
}

test "a plan that the browser kept with a site named Office still opens" {
  tab = open_tab("/")
  tab.store(:local, "plan", json.encode(sketch(["Mab"])).replace("Alipur", "Office"))
  tab.reload()
  expect tab.texts(css(".place")) == ["Monitor", "Office (2)", "Bawana"]
  tab.click(cell(1, 3))
  tab.press("delete")
  expect saved_rows(tab) == ["Mo."]
}

test "Undo doesn't erase what another tab has done" {
  tab = open_plan(sketch([".."]))
  other = open_tab("/")
  send_to(tab, "monitor")
  other.click(cell(1, 2))
  send_to(other, "alipur")
  expect tab.texts(css(".place")) == ["Monitor", "Alipur"] and tab.is_disabled("Undo")
}

test "an edit isn't applied to a plan that another tab has changed unseen" {
  tab = open_plan(sketch(["..", "bb"]))
  tab.click(cell(1, 1))
  save_elsewhere(tab, sketch(["bb"]), is_heard: false)
  send_to(tab, "monitor")
  expect saved_rows(tab) == ["bb"] and tab.is_disabled("Undo")
  expect tab.is_visible("Another tab has just changed the plan. Check it, and try again.")
}

test "Undo doesn't erase a change that hasn't been heard of yet" {
  tab = open_plan(sketch([".."]))
  send_to(tab, "monitor")
  save_elsewhere(tab, sketch(["Mb"]), is_heard: false)
  tab.click("Undo")
  expect saved_rows(tab) == ["Mb"]
}
