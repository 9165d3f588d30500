import test_tabs { css }
import ./pages { cell, figures, open_plan }
import ./rules/sketches { sketch }

with test_tabs

test "the board shows each stay once, and says how each week is trusted" {
  tab = open_plan(sketch(["Maaab", "-acc."]))
  expect tab.texts(css(".place"))
    == ["Monitor", "Alipur", "Bawana", "Held at the office", "Alipur", "Chhawla"]
  expect tab.texts(css(".week")) == ["1 1 Mar", "2 8 Mar", "3 15 Mar", "4 22 Mar", "5 29 Mar"]
  expect tab.name_of(cell(1, 4)) == "S1, week 4: Alipur. Trusted directly"
  expect tab.name_of(cell(1, 5)) == "S1, week 5: Bawana. Not trusted"
  expect tab.name_of(cell(2, 3)) == "S2, week 3: Chhawla. Trusted through another sensor"
  expect tab.count(css(".cell.mark-relayed")) == 3 and tab.count(css(".cell.mark-untrusted")) == 1
}

test "the figures count a shared week once, and leave out the monitor" {
  expect figures(open_plan(sketch(["Maaabb", "-acc.-"]))) == ["2 of 3", "5", "2", "1"]
}
