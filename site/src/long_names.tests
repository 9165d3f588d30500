// Names that start alike have to be told apart wherever they're shown.
import test_tabs { BrowserTab, css, role, wait }
import unicode
import ./pages { open_plan }
import ./rules/plan { Plan }
import ./rules/sites { Name, Site }
import ./rules/sketches { sketch, with_monitor_down }

with test_tabs

const schools: List<Text> = [
  "Government Girls School, Sector 3",
  "Government Girls School, Sector 8",
]

fn alike_names() -> Plan {
  var plan = sketch(["Ma", "Mb", "M."])
  for sensor, name in ["AirGradient 01", "AirGradient 02", "PurpleAir PA-II-SD unit 03"] {
    plan.rename_sensor(sensor, name)
  }

  for i, name in schools { plan.replace_site(i + 1, Site { ..plan.sites[i + 1], name }) }
  plan
}

// The text of some match, or of a part of one, is cut off or spills out.
fn is_cut(tab: BrowserTab, selector: Str) -> Bool {
  tab.overflows_horizontally(css(":is({selector}), :is({selector}) :not(.sr-only)"))
}

test "the board's headings tell sensors apart, and a long one is whole when it's pointed at" {
  tab = open_plan(alike_names())
  tab.resize(each(1400, 390), 800)
  expect not is_cut(tab, "[role=rowheader]")
  headings = tab.texts(css("[role=rowheader]"))
  expect headings[..2] == ["AirGradient 01", "AirGradient 02"]
  expect headings[2].starts_with("PurpleAir") and headings[2].ends_with("t 03")

  tab.hover(css(".sensor:nth-child(3) [role=rowheader]"))
  wait(1s)
  expect tab.texts(role(:tooltip)) == ["PurpleAir PA-II-SD unit 03"]
}

test "a moving list shows every name whole" {
  tab = open_plan(alike_names())
  tab.resize(each(1400, 900, 390), 800)
  tab.click("Moving lists")
  tab.type("Week", "Week 2, 8 Mar 2027")
  expect schools.all(name => tab.has_text(css("tbody"), name))
  expect not is_cut(tab, "tbody td")
}

// Each of these makes names that only differ at the end, and are as long as a name may be, or just
// long enough to crowd a heading.
table Stem | text: Str {
  words    | "Government Girls Senior School, Sector "
  unbroken | "WWWWWWWWWWWWWWWWWWWWWWWWWWWWWWWWWWWWWWW"
  wide     | "MMMMMMMMMMMMM"
  hindi    | "राजकीय बालिका विद्यालय, सेक्टर "
  urdu     | "گورنمنٹ گرلز اسکول سیکٹر "
}

// In week 2, two sensors move to the same site, and one stays at a monitor that's down.
fn named_from(stem: Stem) -> Plan {
  var plan = with_monitor_down(sketch(["Maa", "baa", "MMc"]), 2, 2)
  for i in 0..plan.sensors.size { plan.rename_sensor(i, Name("{stem.text}{i}")) }
  for i in 0..plan.sites.size {
    plan.replace_site(i, Site { ..plan.sites[i], name: Name("{stem.text}{i}") })
  }

  plan
}

test "at any width, no table cuts a name, and each of the board's headings shows both its ends" {
  set_time_limit(240s)
  stem = each(Stem.all)
  tab = open_plan(named_from(stem))
  for width in [1400, 1000, 720, 390, 320] {
    tab.resize(width, 800)
    tab.click(role(:tab, "Plan"))
    expect not is_cut(tab, "[role=rowheader]") and not tab.overflows_horizontally(css("html"))

    // The first row is the monitor's.
    for row, heading in tab.texts(css("[role=rowheader]")) {
      name = "{stem.text}{max(row - 1, 0)}"
      expect heading.starts_with(unicode.first_graphemes(name, 4))
      expect heading.ends_with(
        name[unicode.first_graphemes(name, unicode.grapheme_count(name) - 4).size..]
      )
    }

    expect tab.bounding_boxes(css(".sensor [role=rowheader] > *")).all(it => it.height < 34.0)

    tab.click(role(:tab, "Moving lists"))
    tab.type("Week", "Week 2, 8 Mar 2027")
    expect tab.count(css(".staying")) == 1
    expect not is_cut(tab, ".staying") and not tab.overflows_horizontally(css("html"))
    for name in ["Moving lists", "Coverage", "Chains", "Setup"] {
      tab.click(role(:tab, name))
      expect tab.has_text(css("main"), stem.text.trim()) and not is_cut(tab, "tbody td")
    }
  }
}

test "the menu of monitors grows to hold a long name" {
  tab = open_plan(named_from(:words))
  tab.resize(1400, 800)
  expect tab.bounding_box("Monitor to mark").width > 250.0
}
