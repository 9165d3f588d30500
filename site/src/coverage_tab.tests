import test_tabs { css, role, wait }
import ./pages { covered_total, open_plan, running_plan }
import ./rules/sketches { sketch }

with test_tabs

test "the neighborhoods that miss most come first, with their weeks in each season" {
  // The monsoon has the last three of these weeks.
  tab = open_plan(sketch(["Maab.......cc..Maaab"], max_age: 4))
  tab.click("Coverage")
  expect tab.texts(css(".score")) == ["1 of 2", "1 of 2", "0 of 2", "0 of 2", "3", "2"]
  expect tab.count(css(".strip .shade-untrusted")) == 2
  tab.type("Find a neighborhood", "alip")
  wait(1s)
  expect tab.name_of(css(".strip")) == "Covered in weeks 2–3, weeks 17–19"
  expect tab.count(css(".strip .shade-covered")) == 5
}

test "the keyboard can find out which weeks are covered" {
  tab = open_plan(sketch(["Maab"]))
  tab.click("Coverage")
  tab.focus("Find a neighborhood")
  var tips = List<Text>()
  for _ in 0..6 {
    tab.press("tab")
    wait(1s)
    tips.append(tab.texts(role(:tooltip)))
  }

  expect tips == ["Covered in week 4", "Never covered", "Covered in weeks 2–3"]
}

test "a site whose only sensor has no data isn't shown as covered, untrusted or empty" {
  tab = open_plan(sketch(["MAA", "..a"]))
  tab.click("Coverage")
  expect tab.count(css(".strip .shade-no_data")) == 1
    and tab.count(css(".strip .shade-untrusted")) == 1
  expect tab.count(css(".strip .shade-covered")) == 0
}

test "the total and each season say how many of their covered weeks are recorded" {
  tab = open_plan(running_plan())
  tab.click("Coverage")
  expect covered_total(tab) == "Covered weeks (1 recorded) 2"
  expect tab.texts(css(".score, .recorded"))
    == ["0 of 2", "0 recorded", "0 of 2", "0 recorded", "2", "1 recorded"]
}
