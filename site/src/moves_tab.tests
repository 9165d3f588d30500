import csv
import test_tabs { BrowserTab, css, open_blank_tab, wait }
import ./pages { Figures, figures, open_plan, save_elsewhere }
import ./rules/plan { Settings }
import ./rules/sketches { sketch, with_monitor_down }

with test_tabs

fn open_week(title: Str) -> BrowserTab {
  tab = open_plan(sketch(["Maa", "ca-", "bbb", ".cc"]))
  tab.click("Moving lists")
  tab.type("Week", title)
  tab
}

test "a week's list says where each sensor goes and why, and the map draws the journeys" {
  tab = open_week("Week 2, 8 Mar 2027")
  expect tab.texts(css("h2")) == ["Week 2, 8 Mar 2027: 3 moves"]
  expect tab.texts(css("tbody td"))
      .filter(it => not it.is_empty())
      .chunks(5)
      .map(it => it.join("|"))
    == [
      "S1|Monitor|Alipur|Set it beside S2|11.1 km",
      "S2|Chhawla|Alipur|Set it beside S1|22.5 km",
      "S4|Office|Chhawla|Take readings (not trusted)|–",
    ]
  expect tab.texts(css(".staying")) == ["Staying put: S3 at Bawana."]
  expect tab.count(css(".route")) == 2 and tab.count(css(".arrival[data-tip=Alipur]")) == 1
  expect tab.attribute(css(".route:last-of-type"), "d") == "M196,332 q70,-103.75 195,-110"
}

test "the last list brings every sensor back" {
  tab = open_week("Week 3, 15 Mar 2027")
  tab.click("Copy as a message")
  expect tab.copied() == "Sensor moves: Week 3, 15 Mar 2027\nS2: Alipur → Office. Bring it back."
  tab.click("Later week")
  expect tab.texts(css("h2")) == ["Final collection, 22 Mar 2027: 3 moves"]
  expect tab.is_disabled("Later week")
}

test "a line break in a file's name for a sensor doesn't make a move for another" {
  var plan = sketch(["M", "."])
  plan.rename_sensor(0, "Old\nS2")
  tab = open_plan(plan)
  tab.click("Moving lists")
  tab.click("Copy as a message")
  expect (tab.copied() else "").lines()[1..]
    == ["Old S2: Office → Monitor. Set it beside the monitor."]
}

test "during the campaign, the tab opens at the next list that's due" {
  var plan = sketch(["Maab"])
  plan.change_settings(Settings { ..plan.settings, start: time.date(Clock.now() - 24h * 10) })
  tab = open_plan(plan)
  tab.click("Moving lists")
  expect tab.texts(css("h2"))[0].starts_with("Week 3,")

  plan.change_settings(Settings { ..plan.settings, start: time.date(Clock.now() - 24h * 3) })
  save_elsewhere(tab, plan)
  expect tab.texts(css("h2"))[0].starts_with("Week 2,")
}

test "a page that's been open for two weeks offers the list that's due now" {
  tab = open_plan(sketch(["Maab"]))
  wait(24h * 14)
  tab.click("Moving lists")
  expect tab.texts(css("h2"))[0].starts_with("Week 3,")
}

test "however the coordinator comes back to the lists, they go by that day's date in Delhi" {
  leaves_page = each(true, false)
  tab = open_blank_tab()
  tab.set_time_zone("Asia/Kolkata")
  tab.visit("/")
  tab.click("Moving lists")

  // It starts at 14:30 on the campaign's first day. These stop on each side of two midnights.
  for (hours, due) in [(9, 1), (1, 2), (167, 2), (1, 3)] {
    if leaves_page { tab.hide() } else { tab.click("Setup") }
    wait(1h * hours)
    if leaves_page { tab.show() } else { tab.click("Moving lists") }
    expect tab.texts(css("h2"))[0].starts_with("Week {due},")
  }
}

test "the spreadsheet has every week's moves" {
  tab = open_week("Week 1, 1 Mar 2027")
  tab.click("All weeks (CSV)")
  rows = csv.rows(tab.downloads()[0].text(), ',')
  expect rows.size == 1 + 3 + 3 + 1 + 3
  expect rows[1] == ["1", "2027-03-01", "S1", "Office", "Monitor", "Set it beside the monitor"]
  expect rows[10] == ["4", "2027-03-22", "S4", "Chhawla", "Office", "Bring it back"]
}

test "a move to a monitor that's down names the sensor there, in every form of the list" {
  tab = open_plan(with_monitor_down(sketch(["MMa", ".Mb"]), 2, 2))
  expect figures(tab) is Figures { covered: 2, untrusted: 0, .. }
  tab.click("Moving lists")
  tab.type("Week", "Week 2, 8 Mar 2027")
  job = "The monitor is down. Set it beside S1"
  tab.click("Copy as a message")
  expect (tab.copied() else "").lines()[1..] == ["S2: Office → Monitor. {job}."]
  tab.click("All weeks (CSV)")
  expect csv.rows(tab.downloads()[0].text(), ',')[2]
    == ["2", "2027-03-08", "S2", "Office", "Monitor", job]
  for is_printing in [false, true] {
    tab.set_printing(is_printing)
    expect tab.is_visible(job)
  }
}
