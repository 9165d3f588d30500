import test_tabs { css, wait }
import ./pages { open_plan }
import ./rules/sketches { sketch }

with test_tabs

test "the neighborhoods that miss most come first, with their weeks in each season" {
  // The monsoon has the last three of these weeks.
  tab = open_plan(sketch(["Maab.......cc..Maaab"], max_age: 4))
  tab.click("Coverage")
  expect tab.texts(css(".score")) == ["1 of 2", "1 of 2", "0 of 2", "0 of 2", "3", "2"]
  expect tab.count(css(".strip .mark-untrusted")) == 2
  tab.type("Find a neighborhood", "alip")
  wait(1s)
  expect tab.name_of(css(".strip")) == "Covered in weeks 2–3, weeks 17–19"
  expect tab.count(css(".strip .mark-covered")) == 5
}
