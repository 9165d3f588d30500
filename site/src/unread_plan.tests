import json
import test_tabs { TabStorageArea, css, open_tab }
import ./pages { cell, open_left_over, open_plan, send_to }
import ./rules/sketches { sketch }

with test_tabs

test "the page says so if its saved plan is damaged" {
  tab = open_plan(sketch(["Ma"]))
  tab.store(:unsent, "plan", "[")
  tab.reload()
  expect tab.has_text(css(".alert"), "couldn't be read")
}

test "a saved plan that can't be read can still be downloaded after an edit of the example" {
  damaged = json.encode(sketch(["Mc"])).replace(`{"at":3}`, `{"at":9}`)
  tab = open_plan(sketch(["."]))
  tab.store(:unsent, "plan", damaged)
  tab.reload()
  tab.click("Clear these weeks")
  tab.click("Download it")
  expect tab.downloads()[0].text() == damaged
}

type Step = change | reload | change_elsewhere

test "wherever an unreadable plan is, and whatever is done next, the page offers all of it" {
  set_time_limit(240s)
  damaged = "{json.encode(sketch(["Mc"]))}]"
  tab = open_left_over(sketch(["M", "a"]))
  tab.store(each(TabStorageArea.unsent, :local), "plan", damaged)
  for sensor, step in [each(Step.all), each(Step.change, :reload)] {
    actor = if step == :change_elsewhere { open_tab("/") } else { tab }
    actor.click(cell(sensor + 1, 1))
    if step == :reload { actor.reload() } else { actor.press("delete") }
  }

  tab.click("Download it")
  expect tab.downloads()[0].text() == damaged
}

test "discarding an unreadable plan asks first, and leaves the open one alone" {
  tab = open_plan(sketch([".."]))
  tab.store(:unsent, "plan", "[")
  send_to(tab, "monitor")
  for answer in ["Cancel", "Discard"] {
    tab.click("Discard it")
    tab.click(answer)
    tab.reload()
  }

  expect tab.count(css(".alert")) == 0 and tab.texts(css(".place")) == ["Monitor"]
}
