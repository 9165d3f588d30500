import test_tabs { BrowserTab, css, wait }
import ./pages { Figures, cell, enter, figures, open_plan, running_plan, saved_plan }
import ./rules/sketches { sketch }

with test_tabs

test "the plan is judged again as each limit changes" {
  tab = open_plan(sketch(["Maaaa", ".abbb"]))
  expect figures(tab) == Figures { every_season: "2 of 3", covered: 5, untrusted: 2, unplanned: 1 }
  enter(tab, "#max-age", "4")
  expect figures(tab) == Figures { every_season: "2 of 3", covered: 7, untrusted: 0, unplanned: 1 }
  enter(tab, "#season-goal", "4")
  expect figures(tab) == Figures { every_season: "1 of 3", covered: 7, untrusted: 0, unplanned: 1 }
  enter(tab, "#max-links", "1")
  expect figures(tab) == Figures { every_season: "1 of 3", covered: 4, untrusted: 4, unplanned: 1 }
}

test "Enter applies a limit, as leaving its field does" {
  tab = open_plan(sketch(["Mabb"]))
  tab.click("Setup")
  tab.type(css("#week-count"), "2")
  tab.press("enter")
  expect saved_plan(tab).week_count() == 2
}

test "an entry that's out of range isn't saved" {
  tab = open_plan(sketch(["Ma"]))
  entries = [
    ("#max-age", "0"), ("#max-links", "7"), ("#week-count", ""), ("#start", "9999-12-31"),
    ("#start", ""),
  ]
  for (field, text) in entries {
    enter(tab, field, text)
    expect saved_plan(tab) == sketch(["Ma"])
  }
}

test "a new start moves the seasons, and a shorter campaign pulls the selection in" {
  tab = open_plan(sketch(["Maaaa"]))
  tab.click(cell(1, 5))
  enter(tab, "#start", "2027-11-22")
  enter(tab, "#week-count", "2")
  tab.click("Plan")
  expect tab.texts(css(".season")) == ["Post-monsoon", "Winter"] and tab.is_visible("S1, week 2")
}

// The notices that show, and then what the field holds.
fn answer_to(tab: BrowserTab, field: Str, text: Str) -> List<Text> {
  wait(10s)
  enter(tab, field, text)
  tab.texts(css(".toast, [role=alert]")).map(it => Text(it.replace("×", "").trim()))
    + [tab.value(css(field))]
}

test "a refused entry gets one clean sentence, and its field shows the old value" {
  tab = open_plan(sketch(["Ma"]))

  // This moves the test to Chromium, which has notices of its own for a number.
  tab.resize(1280, 800)
  for text in ["27", "0", "-1", "2.5", "e", "", "9".repeat(30)] {
    expect answer_to(tab, "#max-age", text)
      == ["The allowed age has to be a whole number from 1 to 26.", "3"]
  }

  expect answer_to(tab, "#max-links", "7")
    == ["The limit on links has to be a whole number from 1 to 6.", "2"]
  expect answer_to(tab, "#season-goal", "9")
    == ["The goal for each season has to be a whole number from 1 to 8.", "2"]
  expect answer_to(tab, "#week-count", "53")
    == ["The length has to be a whole number from 1 to 52.", "2"]

  // This leaves the date with one part missing.
  wait(10s)
  tab.press_in(css("#start"), "backspace")
  tab.click(css("h1"))
  expect tab.texts(css(".toast, [role=alert]"))
    == ["The first day has to be a date from 2000 to 2100. ×"]
  expect tab.value(css("#start")) == "2027-03-01" and saved_plan(tab) == sketch(["Ma"])
}

test "each limit can be as high as its refusal says" {
  settings = sketch(["."]).settings
  limit = each(Limit.all)
  expect with_limit(settings, limit, limit.most) is not none
  expect with_limit(settings, limit, limit.most + 1) is none
}

test "a record fixes the first day, the age and the links, and can't be cut off" {
  tab = open_plan(running_plan())
  expect answer_to(tab, "#max-age", "4")
    == ["The allowed age can't change while any week is recorded.", "3"]
  expect answer_to(tab, "#max-links", "1")
    == ["The limit on links can't change while any week is recorded.", "2"]
  expect answer_to(tab, "#start", "2027-03-08")
    == ["The first day can't change while any week is recorded.", "2027-03-01"]
  expect answer_to(tab, "#week-count", "1")
    == ["Week 2 is recorded, so the campaign can't end before it.", "4"]
  expect saved_plan(tab) == running_plan() and tab.is_disabled("Undo")

  expect answer_to(tab, "#start", "2027-03-01") == ["2027-03-01"]
  expect answer_to(tab, "#week-count", "2") == ["2"]
    and answer_to(tab, "#season-goal", "1") == ["1"]
  expect saved_plan(tab).settings
    == Settings { ..running_plan().settings, week_count: 2, season_goal: 1 }
}
