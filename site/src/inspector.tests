import test_tabs { css }
import ./pages { Inspection, cell, inspect, open_plan }
import ./rules/sketches { relay_plan, sketch }

with test_tabs

test "a trusted week shows its chain, in words and on the board" {
  tab = open_plan(relay_plan())
  shown = inspect(tab, 2, 3)
  expect shown.verdict == "Trusted"
  expect shown.explanation == "Its chain has 2 links and is 2 weeks old. It's good through week 4."
  expect tab.is_visible("Bawana · 15 Mar – 21 Mar 2027")
  expect shown.chain
    == ["Week 1: S1 beside the monitor at Monitor", "Week 2: S2 beside S1 at Alipur"]
  expect tab.attribute(css(".thread"), "d") == "M0.85 0.85 H1.85 V1.85 H2.85"
  expect tab.count(css(".thread.broken")) == 0
}

test "an untrusted week says which rule it breaks" {
  tab = open_plan(relay_plan())
  too_old = inspect(tab, 2, 5)
  expect too_old.verdict == "Check too old"
  expect too_old.explanation == "Its last chain is 4 weeks old, and the limit is 3."
  too_long = inspect(tab, 3, 4)
  expect too_long.verdict == "Too many links"
  expect too_long.explanation == "Its chain has 3 links, and the limit is 2."
  expect tab.count(css(".thread.broken")) == 1
  expect inspect(tab, 2, 1).verdict == "Not checked yet" and tab.count(css(".thread")) == 0
}

test "a check says how many weeks rest on it" {
  tab = open_plan(relay_plan())
  expect inspect(tab, 1, 1).warning == "If this visit is missed, 3 covered weeks are lost."
  expect inspect(tab, 2, 4).warning is none
}

test "a chain that outlasts the campaign doesn't name a week beyond it" {
  tab = open_plan(sketch(["Maa"]))
  expect inspect(tab, 1, 2).explanation.ends_with("the end of the campaign.")
}

test "the links and the selection are drawn over their own cells" {
  tab = open_plan(sketch([".Mca.", "...ab"]))
  tab.click(cell(2, 4))
  tab.press("shift+right")
  pairs = [
    (".knot:first-of-type", cell(1, 2)), (".knot:last-of-type", cell(2, 4)),
    (".selected", cell(2, 4)),
  ]
  for (selector, under) in pairs {
    (drawn, wanted) = (tab.bounding_box(css(selector)), tab.bounding_box(under))
    expect (drawn.x - wanted.x).abs() < 1.0 and (drawn.y - wanted.y).abs() < 1.0
  }
}

const one_is_lost = "If this visit is missed, 1 covered week is lost."

test "a check that just one week rests on has a warning" {
  tab = open_plan(sketch(["Ma"]))
  expect inspect(tab, 1, 1).warning == one_is_lost
  expect inspect(tab, 1, 2).warning is none
}

test "a comparison has a warning, even if its own week would stay covered" {
  tab = open_plan(sketch(["Ma.", ".ab"]))
  expect inspect(tab, 2, 2).warning == one_is_lost
  expect inspect(tab, 1, 2).warning == "If this visit is missed, 2 covered weeks are lost."
  expect inspect(tab, 2, 3).warning is none
}

test "there's no warning if either of two checks is enough" {
  tab = open_plan(sketch(["MMa"]))
  for week in 1..=3 { expect inspect(tab, 1, week).warning is none }
}

test "a week with no data has no chain and no warning" {
  tab = open_plan(sketch(["MAa"]))
  explanation = "It covers nothing this week, and is in no comparison."
  expect inspect(tab, 1, 2)
    == Inspection { verdict: "No data", explanation, chain: [], warning: none }
  expect tab.count(css(".thread")) == 0
}
