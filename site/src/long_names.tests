// Names that start alike have to be told apart wherever they're shown.
import test_tabs { BrowserTab, css, role, wait }
import ./pages { open_plan }
import ./rules/plan { Plan }
import ./rules/sites { Site }
import ./rules/sketches { sketch }

with test_tabs

const schools: List<Text> = [
  "Government Girls School, Sector 3",
  "Government Girls School, Sector 8",
]

fn alike_names() -> Plan {
  var plan = sketch(["Ma", "Mb", "M."])
  for sensor, name in ["AirGradient 01", "AirGradient 02", "PurpleAir PA-II-SD unit 03"] {
    plan.rename_sensor(sensor, name)
  }

  for i, name in schools { plan.replace_site(i + 1, Site { ..plan.sites[i + 1], name }) }
  plan
}

// The text of some match, or of a part of one, is cut off or spills out.
fn is_cut(tab: BrowserTab, selector: Str) -> Bool {
  tab.overflows_horizontally(css(":is({selector}), :is({selector}) :not(.sr-only)"))
}

test "the board's headings tell sensors apart, and a long one is whole when it's pointed at" {
  tab = open_plan(alike_names())
  tab.resize(each(1400, 390), 800)
  expect not is_cut(tab, "[role=rowheader]")
  headings = tab.texts(css("[role=rowheader]"))
  expect headings[..2] == ["AirGradient 01", "AirGradient 02"]
  expect headings[2].starts_with("PurpleAir") and headings[2].ends_with("t 03")

  tab.hover(css(".sensor:nth-child(3) [role=rowheader]"))
  wait(1s)
  expect tab.texts(role(:tooltip)) == ["PurpleAir PA-II-SD unit 03"]
}

test "a moving list shows every name whole" {
  tab = open_plan(alike_names())
  tab.resize(each(1400, 900, 390), 800)
  tab.click("Moving lists")
  tab.type("Week", "Week 2, 8 Mar 2027")
  expect schools.all(name => tab.has_text(css("tbody"), name))
  expect not is_cut(tab, "tbody td")
}
