import test_tabs { BrowserTab, css }
import ./pages { cell, open_plan }
import ./rules/sketches { sketch }

with test_tabs

fn open_relay() -> BrowserTab { open_plan(sketch(["Ma-...", "cabbbc", "..bc.."])) }

fn verdict_at(tab: BrowserTab, sensor: Int, week: Int) -> List<Text> {
  tab.click(cell(sensor, week))
  tab.texts(css(".inspector .badge, .explanation"))
}

test "a trusted week shows its chain, in words and on the board" {
  tab = open_relay()
  expect verdict_at(tab, 2, 3)
    == ["Trusted", "Its chain has 2 links and is 2 weeks old. It's good through week 4."]
  expect tab.is_visible("Bawana · 15 Mar – 21 Mar 2027")
  expect tab.texts(css(".steps li"))
    == ["Week 1: S1 beside the monitor at Monitor", "Week 2: S2 beside S1 at Alipur"]
  expect tab.attribute(css(".thread"), "d") == "M0.85 0.85 H1.85 V1.85 H2.85"
  expect tab.count(css(".thread.broken")) == 0
}

test "an untrusted week says which rule it breaks" {
  tab = open_relay()
  expect verdict_at(tab, 2, 5)
    == ["Check too old", "Its last chain is 4 weeks old, and the limit is 3."]
  expect verdict_at(tab, 3, 4) == ["Too many links", "Its chain has 3 links, and the limit is 2."]
  expect tab.count(css(".thread.broken")) == 1
  expect verdict_at(tab, 2, 1)[0] == "Not checked yet" and tab.count(css(".thread")) == 0
}

test "a check says how many weeks rest on it" {
  tab = open_relay()
  tab.click(cell(1, 1))
  expect tab.texts(css(".stake")) == ["If this visit is missed, 3 covered weeks are lost."]
  tab.click(cell(2, 4))
  expect tab.count(css(".stake")) == 0
}

test "a chain that outlasts the campaign doesn't name a week beyond it" {
  expect verdict_at(open_plan(sketch(["Maa"])), 1, 2)[1].ends_with("the end of the campaign.")
}

test "the links and the selection are drawn over their own cells" {
  tab = open_plan(sketch([".Mca.", "...ab"]))
  tab.click(cell(2, 4))
  tab.press("shift+right")
  pairs = [
    (".knot:first-of-type", cell(1, 2)), (".knot:last-of-type", cell(2, 4)),
    (".selected", cell(2, 4)),
  ]
  for (selector, under) in pairs {
    (drawn, wanted) = (tab.bounding_box(css(selector)), tab.bounding_box(under))
    expect (drawn.x - wanted.x).abs() < 1.0 and (drawn.y - wanted.y).abs() < 1.0
  }
}

fn warning_at(tab: BrowserTab, sensor: Int, week: Int) -> Text? {
  tab.click(cell(sensor, week))
  tab.texts(css(".stake")).first()
}

const one_is_lost = "If this visit is missed, 1 covered week is lost."

test "a check that just one week rests on has a warning" {
  tab = open_plan(sketch(["Ma"]))
  expect warning_at(tab, 1, 1) == one_is_lost
  expect warning_at(tab, 1, 2) is none
}

test "a comparison has a warning, even if its own week would stay covered" {
  tab = open_plan(sketch(["Ma.", ".ab"]))
  expect warning_at(tab, 2, 2) == one_is_lost
  expect warning_at(tab, 1, 2) == "If this visit is missed, 2 covered weeks are lost."
  expect warning_at(tab, 2, 3) is none
}

test "there's no warning if either of two checks is enough" {
  tab = open_plan(sketch(["MMa"]))
  for week in 1..=3 { expect warning_at(tab, 1, week) is none }
}

test "a week with no data has no chain and no warning" {
  tab = open_plan(sketch(["MAa"]))
  expect verdict_at(tab, 1, 2)
    == ["No data", "It covers nothing this week, and is in no comparison."]
  expect tab.count(css(".steps li, .thread, .stake")) == 0
}
