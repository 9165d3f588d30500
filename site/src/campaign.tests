import json
import test_tabs { TabStorageArea, css, open_tab }
import ./pages { cell, open_left_over, open_plan, send_to }
import ./rules/sketches { sketch }

with test_tabs

// A test can't kill its browser, so this looks at where the plan is.
test "an edit is saved in the one area that outlasts a crash" {
  tab = open_plan(sketch([".."]))
  send_to(tab, "monitor")
  expect tab.stored(:unsent, "plan") == json.encode(sketch(["M."]))
}

test "a plan that an earlier version saved opens, and doesn't come back over later edits" {
  tab = open_left_over(sketch([".-"]))
  send_to(tab, "monitor")
  tab.reload()
  expect tab.texts(css(".place")) == ["Monitor", "Held at the office"]
}

test "a saved plan that can't be read can still be downloaded after an edit of the example" {
  damaged = json.encode(sketch(["Mc"])).replace(`{"at":3}`, `{"at":9}`)
  tab = open_plan(sketch(["."]))
  tab.store(:unsent, "plan", damaged)
  tab.reload()
  tab.click("Clear these weeks")
  tab.click("Download it")
  expect tab.downloads()[0].text() == damaged
}

type Step = change | reload | change_elsewhere

test "wherever an unreadable plan is, and whatever is done next, the page offers all of it" {
  set_time_limit(240s)
  damaged = "{json.encode(sketch(["Mc"]))}]"
  tab = open_left_over(sketch(["M", "a"]))
  tab.store(each(TabStorageArea.unsent, :local), "plan", damaged)
  for sensor, step in [each(Step.all), each(Step.change, :reload)] {
    actor = if step == :change_elsewhere { open_tab("/") } else { tab }
    actor.click(cell(sensor + 1, 1))
    if step == :reload { actor.reload() } else { actor.press("delete") }
  }

  tab.click("Download it")
  expect tab.downloads()[0].text() == damaged
}

test "discarding an unreadable plan asks first, and leaves the open one alone" {
  tab = open_plan(sketch([".."]))
  tab.store(:unsent, "plan", "[")
  send_to(tab, "monitor")
  for answer in ["Cancel", "Discard"] {
    tab.click("Discard it")
    tab.click(answer)
    tab.reload()
  }

  expect tab.count(css(".alert")) == 0 and tab.texts(css(".place")) == ["Monitor"]
}

test "the browser asks before the page is left, just while it has edits that aren't saved" {
  has_room_again = each(false, true)
  tab = open_plan(sketch([".."]))
  tab.set_storage_full(true)
  send_to(tab, "monitor")
  tab.set_storage_full(not has_room_again)
  send_to(tab, "alipur")
  tab.reload()
  expect tab.browser_messages().has("Leave site?") == not has_room_again
}
