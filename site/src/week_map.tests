import test_tabs { css, wait }
import ./pages { cell, open_plan, saved_rows }
import ./rules/sketches { annex_plan, sketch }

with test_tabs

test "the map shows what each site gets in the selected week" {
  tab = open_plan(sketch(["Maa", ".a.", ".b."]))
  tab.click(cell(3, 2))
  expect tab.attribute(css(".pin.mark-covered"), "data-tip") == "Alipur"
  expect tab.attribute(css(".pin.mark-covered"), "transform") == "translate(391 222)"
  expect tab.texts(css(".pin.mark-covered")) == ["2"]
  expect tab.attribute(css(".pin.mark-untrusted"), "data-tip") == "Bawana"
  expect tab.attribute(css(".pin.mark-empty.short"), "data-tip") == "Chhawla"
  expect tab.texts(css(".named")) == ["Bawana"]
}

test "a monitor is drawn as down in just the weeks that it is" {
  tab = open_plan(annex_plan())
  for week, annex in ["mark-monitor", "mark-down", "mark-monitor"] {
    tab.click(cell(1, week + 1))
    expect tab.attribute(css(".pin[data-tip=Annex] path"), "class") == annex
    expect tab.attribute(css(".pin[data-tip=Monitor] path"), "class") == "mark-monitor"
  }

  expect tab.texts(css(".week-map ~ .legend li:has(.mark-down)")) == ["Down"]
}

test "a click on a site sends the selected sensor there" {
  tab = open_plan(sketch(["M.."]))
  tab.click(cell(1, 3))
  tab.hover(css(".pin[data-tip=Chhawla]"))
  tab.pointer_down()
  tab.pointer_up()
  expect saved_rows(tab) == ["M.c"]
}

test "a site is only marked as short in the seasons that it misses" {
  tab = open_plan(sketch(["Maa................"]))
  expect tab.count(css(".pin.short")) == 2
  tab.click(cell(1, 19))
  expect tab.count(css(".pin.short")) == 3
}

test "dragging the zoomed map by a site doesn't send a sensor there" {
  tab = open_plan(sketch(["..."]))
  tab.click("Zoom in")
  wait(1s)
  tab.hover(css(".pin[data-tip=Chhawla]"))
  tab.pointer_down()
  tab.hover(css(".pin[data-tip=Monitor]"))
  tab.pointer_up()
  expect saved_rows(tab) == ["..."]
}
